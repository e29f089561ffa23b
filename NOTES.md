# Notes

## Open questions
Each says what the app does today.
- **Which division does a boat have in a race that it was taken off and put back on, if it moved in between?** The one from when it was first put on, as with its handicap, so that a move never changes what a race has recorded. A wrong division can only be mended by deleting the race and entering it again.
- **May a rival delete a boat that hasn't raced, and add it again with other owners?** Yes, since the rule about owners covers neither adding nor deleting. It's then a new boat, with no races or appeals.

## Rules that always hold
Who may do what:
- Only people who were invited can sign in, and a visitor sees nothing of the club.
- Every member may see the boats, the races, the charts, the appeals and their outcomes.
- Only a race officer or an admin enters divisions, boats and races, or sees email addresses.
- Only an admin starts a season, sets its rules, gives roles, or chooses the committee.
- Whoever lodged an appeal, or is a rival of its boat, has a stake in it. While it's open, no change of theirs takes anyone off its panel, except starting a season.
- Once the season's first race has been entered, a boat's owners can't be changed by its rival, or by whoever lodged its open appeal, unless they already own it.
- Only a boat owner can appeal, and only in their own name. They may appeal any boat's handicap. Only the boat's owners can reply.
- Only those who owned the boat at the lodging can say "Ready for the vote", each for themselves, and nobody can take it back.
- Only an admin with no stake in an appeal sets or clears its "Applies from" date, and never once it has ended.
- Only an appeal's panel votes on it, and each casts only their own vote.
- Only an appeal's panel can see who voted for what, and why. Everyone else sees how many have voted, and the result. No mail shows a vote, or goes to someone disabled.

Handicaps:
- Nobody votes on a boat in their own division, or on one that they've shared a division with since the season's first race was entered.
- Whoever has been a boat's rival this season never votes on it, whatever has been done with their invitation.
- Someone seated or reseated after an appeal was lodged joins its panel only to bring it up to the season's smallest, earliest seated first, and never if they seated themselves.
- Every change to an open appeal's panel is on a record that all members see and nobody can alter: who left or joined, when, and by whose change. It says nothing of votes.
- An appeal is decided only as its panel voted, and a decision is never changed.
- A decision records when it was made, the races, the handicap and season's total from before it, and who stood aside.
- An adjustment is a whole number of seconds per mile.
- No appeal is decided on fewer than the season's minimum number of races.
- A boat's adjustments in a season together stay within that season's cap, which limits the net change. With a cap of 12, +9 and then −6 leaves room for another +9.
- A season's rules and its opening don't change once it has had an appeal.
- No season has a race that started before its opening.
- While a boat is in a race, or once it has been appealed, only a decided appeal changes its handicap.
- A finished race keeps the handicaps that it was sailed under, which are those in force at the start that's entered for it. A boat that's taken off it can only be put back under the same one.
- No race that starts at or before an appeal's date has that appeal's adjustment.
- Every deleted race is on a record that all members see and nobody can alter: its name, start, boats and their handicaps, and who deleted it and when.
- Moving a boat never changes the division that a saved race or an ended appeal has recorded, and nor does renaming or deleting that division.
- The season only goes forward, and an earlier season and its races never change.
- A boat has at most one open appeal.

The timetable:
- No vote is taken before the owners have had their days or are ready, or once voting has closed.
- Silence never moves a handicap: no adjustment goes further than more than half of the whole panel voted to go.
- An appeal that's open at its close ends, once, with nobody signed in, and under every rule that a decision has.
- Mail that's down or not set up holds nothing up.

## Other rules
Races:
- A finishing time is the elapsed time, as h:mm:ss, or else DNF or DSQ.
- Corrected time is elapsed time less handicap × distance, to the nearest second. Boats that tie share a place.
- A race uses the handicaps that were in force at its start, even if it's entered after an adjustment.
- A race is refused if its start or one of its finishes is in the future, if a corrected time would be zero or less, or if one of its boats is in another race with the same start.
- A race belongs to the season in which it's entered. A new season's form offers the start of today, by the admin's clock, as its opening. If that's left blank, or the season is from before there were openings, it takes races from any time.
- This season's races can be corrected or deleted, but a start can't be moved across an adjustment to a boat that stays on its sheet.
- A correction to a race's name, start, distance or times goes on no record, even if a rival makes it during an appeal. Votes that have been cast stand, and a race whose start is moved to after a decision counts as new.
- A deleted race counts for nothing and blocks nothing, so it can be entered again, even under other handicaps.
- A race shows the division that each boat was in when it was first put on its sheet, under the name that it had then. So does the form for correcting it.
- A race shows the boats that corrections have taken off it, with their handicaps, and so does its record if it's deleted.
- A record shows each person and boat under the name that they had at the time, and adds today's if that's different. A decided appeal's panel is shown under today's names.

The suggestion:
- A race counts for a boat if it's in this season, and that boat and at least one other finished it.
- The middle of the fleet is the median corrected time of the *other* finishers.
- An implied handicap is rounded to the nearest whole second per mile, and a half goes up.
- A median that ends in a half is rounded toward the current handicap. The suggestion is then cut to what the cap leaves.
- An open appeal follows new and corrected races. A decided one keeps the figures that it was decided on.

Appeals:
- An appeal can't be lodged until the boat has the minimum number of races. If corrections take it below that, voting pauses.
- After a decision, even for no change, nobody can appeal that boat again that season until it has the season's number of new races. Those count for it, and started after its latest decision, or after that decision's date if its adjustment waited. That's only checked at the lodging, and the evidence is still the whole season's.
- An open appeal shows its boat's division. A decided one shows the division at its decision, and one that ended any other way shows it at the lodging, each under the name that it had then.
- The people in a division are the owners and the listed crew of every boat in it.
- Once a season's first race has been entered, whoever is in a division at any time is a rival, for the rest of that season, of every boat that's in it at any time. Changes before that race leave no mark, and deleting it doesn't stop later ones from counting.
- The committee's list names each member's divisions this season, and then any other boats that they're a rival of, even retired ones. It says "Votes on every division" only if there's neither.
- The panel is the committee as it was at the lodging, without whoever appealed, the boat's rivals, and anyone who has since been unseated. A vote only counts while its voter is on the panel, and counts again if they come back to make it up.
- A change is judged by the stake that its maker had before it. So a race officer on a panel can list themselves as crew in that division, and leave it.
- Someone with a stake may unseat, or list as crew, a person who is only waiting to fill a short panel, and may seat another. That goes on no record.
- Each voter names a figure, which may be the suggested one, another, or no change.
- Until the close, an appeal is decided by the vote that gives one figure more than half of the panel. If everyone votes and none has that, the result is the largest change that more than half went at least as far as, or else no change.
- A panel that shrinks to those who have voted doesn't decide by itself. It waits for the close, or for one of them to vote again.
- A panel that's smaller than the season's smallest panel can't vote until an admin seats someone else.
- A vote can be changed until the decision. An appeal can be withdrawn until the first vote.
- An owner can withdraw three appeals about one boat in a season. They can still lodge another, but it then has to be decided or expire.
- Starting a season carries handicaps over, resets the cap, and lapses any open appeal. Anyone who is an admin may do it, even with a stake in one.

The timetable:
- A season has 0 to 30 days to reply, 1 to 60 days to vote or no close, and 0 to 99 new races between appeals. Its form offers 7, 14 and 2. A day is 24 hours.
- Voting opens when the days to reply have passed since the lodging, or sooner once everyone who owned the boat at the lodging is ready. Whoever lodged it counts as ready, and a boat with no owner waits the full time.
- "Ready" is refused once voting has opened. An owner who has since left the boat, or been disabled, is still waited for. Someone who has become an owner since isn't, and gets no mail about the lodging.
- Voting closes the days to vote after it opened, and a pause doesn't stop the clock.
- At the close, an appeal expires if voting is paused, whoever caused that, or if no more than half of the panel have voted. That's no decision, so the boat can be appealed again at once, and nobody can see its votes any more.
- Otherwise it's decided, for the largest change that more than half of the whole panel went at least as far as, or else no change.
- If the server is down at the close, the appeal ends on restart and is dated then, and so is its adjustment.
- In the moment between a close and the appeal's ending, it takes no reply, withdrawal or date, and a change to the season, committee, fleet or races is refused with a request to try again.

"Applies from":
- An appeal's date has to be after its lodging, by 90 days at most. It can be changed or cleared until the appeal ends, and the votes and the timetable stand.
- Every member sees the date and who set it, even after the appeal has ended. It stands if they later gain a stake or stop being an admin. Earlier dates, and who cleared one, go on no record.
- The adjustment is for races that start after the date or the decision, whichever is later. A decision for no change ignores the date.
- While an adjustment waits, the boat's screen, the list of boats and the desk show the handicap in force, and the coming one with its date. The suggestion, the chart and the cap go by the coming one.
- Nobody can appeal a boat while its adjustment waits, and the refusal says until when, in UTC.
- Starting a season doesn't cancel a waiting adjustment. It counts toward the cap of the season that decided it, and the boat needs no new races between appeals in a later one.

Mail:
- Each mail goes to one person, and has the boat, a link to the appeal, and the next deadline in UTC or the result.
- At the lodging, the boat's owners are told, apart from whoever lodged it.
- When voting opens, the panel is told, and the admins if it's short. Anyone who joins the panel afterwards is told then.
- When a change makes a panel short while voting is open, the admins are told. They're told again only if it has been made up in between.
- Nobody is told when voting pauses for too few races or goes on again, and the other mails are sent as usual.
- Halfway to the close, each panel member who hasn't voted is reminded.
- At a decision or an expiry, whoever owns the boat then is told, and whoever lodged it. Nobody is told of a withdrawal or a lapse.
- Someone who has been invited gets these even before they accept.
- A mail that can't be sent is tried for three days, and can arrive twice after a crash. A late one gives the deadline as it then stands. Unless it's a result, it's dropped if the appeal has ended, or if it no longer applies, as with a reminder to someone who has since voted.

Boats and people:
- Anyone can change their own name. A race officer can invite members, disable them, and enable them again, even if an admin disabled them.
- An invitation can't be withdrawn while its person is listed aboard a boat, or if they have been at any time since this season's first race was entered. Disabling them ends their link, and inviting their address again keeps their account.
- Inviting an address again before it's accepted gives that account the new name and role, and it stays aboard its boats. An invitation still works once its sender has been disabled.
- An admin with a stake in an open appeal can still disable other admins and invite new ones.
- An account can save 5,000 changes in a day.
- Sail numbers and division names are unique, ignoring case, spaces and characters that don't show.
- A change to a boat's owners is judged as things stood before it. A boat's own crew are among its rivals, and the same owners in another order are no change. A rival may still add a boat with any owners, and change a boat's other details.
- A boat that's in a race or has been appealed can't be deleted, but can be retired, which leaves it off new race sheets. A division can only be deleted while it's empty.
- Someone joins the committee only after accepting their invitation. Only an admin can disable a committee member, and that ends their seat.

Older data:
- The records of panels, deleted races and past divisions begin with the release that added them. An appeal that was open then keeps its panel, and if the season had a race, whoever was in a division then stays a rival.
- A race entry, a lodging or a decision from before divisions were recorded shows the boat's division as it is today, even once that race has been corrected.
- A season from before there were timetables has 0 days to reply, no close and 0 new races between appeals. No mail is sent for what happened before that upgrade, but it is for what happens to an open appeal afterwards.
