# Notes
There are no open questions.

## Rules that always hold
A boat's **rivals** are the owners and crew of every boat, itself included, in any division that it has been in. Once a season's first race has been entered, each person and boat counts as in every division that they've been in since, even at different times, until the season ends. Its rivals, and whoever lodged its appeal, have a **stake** in that appeal.

Who may do what:
- Only people who were invited can sign in. A visitor sees nothing of the club, and every member sees the boats, races, charts, appeals and outcomes.
- Only a race officer or an admin enters divisions, boats and races, or sees email addresses.
- Only an admin starts a season, sets its rules, gives roles, or chooses the committee.
- Once the season's first race has been entered, a boat's owners can't be changed by its rival, or by whoever lodged its open appeal, unless they already own it.
- Only a boat owner appeals, in their own name and about any boat. Only that boat's owners reply.
- Only those who owned the boat at the lodging say "Ready for the vote", each for themselves, and nobody can take it back.
- Only an admin with no stake in an appeal sets or clears its "Applies from" date, and never once it has ended.

Panels and votes:
- Nobody with a stake in an appeal votes on it, whatever has been done with their invitation. Only its panel votes, each for themselves.
- The panel is the committee as it was at the lodging, without those who have a stake or have since been unseated. Someone seated or reseated later joins only to bring it up to the season's smallest, earliest seated first, and never if they seated themselves.
- While an appeal is open, nobody with a stake in it takes anyone off its panel, except by starting a season.
- Only the panel sees who voted for what, and why. Everyone else sees how many have voted, and the result. No mail shows a vote, or goes to someone disabled.
- No vote is taken before the owners have had their days or are ready, or once voting has closed.
- An appeal is decided only as its panel voted, and on no fewer than the season's minimum number of races. No adjustment goes further than more than half of the whole panel voted to go.
- A boat has at most one open appeal. One that's open at its close ends, once, with nobody signed in, and under every rule that a decision has.
- Mail that's down or not set up holds nothing up.

Handicaps and seasons:
- While a boat is in a race, or once it has been appealed, only a decided appeal changes its handicap, and by a whole number of seconds per mile.
- The net change to a boat's handicap in a season stays within that season's cap. With a cap of 12, +9 and then −6 leaves room for another +9.
- A finished race keeps the handicaps that were in force at the start that's entered for it, however late it's entered. A boat that's taken off it can only be put back under the same one.
- No race that starts at or before an appeal's date has that appeal's adjustment.
- The season only goes forward, and an earlier season and its races never change.
- No season has a race that started before its opening. Its rules and its opening don't change once it has had an appeal.

Records, which all members see and nobody can alter:
- A decision records when it was made, the races, the handicap and season's total from before it, and who stood aside.
- Every change to an open appeal's panel is recorded, with who left or joined, when, and by whose change. It says nothing of votes.
- Every deleted race is recorded, with its name, start, boats and their handicaps, and who deleted it and when.
- The division that a race or an ended appeal has recorded stays, even if the boat moves or that division is renamed or deleted.

## Other rules
Races:
- A finish is an elapsed time, as h:mm:ss, or else DNF or DSQ. Corrected times are to the nearest second, and boats that tie share a place.
- A race is refused if its start or one of its finishes is in the future, if a corrected time would be zero or less, or if one of its boats is listed twice, or is in another race with the same start.
- A race belongs to the season in which it's entered. A new season's form offers the start of today, by the admin's clock, as its opening, and a season with none takes races from any time.
- This season's races can be corrected or deleted, but a start can't be moved across an adjustment to a boat that stays on its sheet. A correction leaves the votes that have been cast, and a deleted race counts for nothing and blocks nothing.
- A race, and the form for correcting it, show each of its boats in the division that it was in when it was first put on the sheet, even if it was then taken off, moved and put back. A wrong division is mended by deleting the race and entering it again.
- A race shows the boats that corrections have taken off it, with their handicaps, and so does its record if it's deleted.
- A record shows each person and boat under the name that they had at the time, and adds today's if that's different. A decided appeal's panel is shown under today's names.

The suggestion:
- A race counts for a boat if it's in this season, and that boat and at least one other finished it.
- An implied handicap is rounded to the nearest whole second per mile, and a half goes up. A median that ends in a half is rounded toward the current handicap, and the suggestion is then cut to what the cap leaves.
- An open appeal follows new and corrected races. A decided one keeps the figures that it was decided on.

Lodging and withdrawing:
- An appeal can't be lodged until the boat has the minimum number of races.
- After a decision, even for no change, nobody can appeal that boat again that season until it has the season's number of new races. Those count for it, and have a start, even a corrected one, after its latest decision, or after that decision's date if its adjustment waited. That's only checked at the lodging, and the evidence is the whole season's.
- Whoever lodged an appeal can withdraw it until the first vote. After three withdrawals about one boat in a season, their next appeal of it has to be decided or expire.
- Starting a season carries handicaps over, resets the cap, and lapses any open appeal.
- An open appeal shows its boat's division. A decided one shows the division at its decision, and one that ended any other way shows it at the lodging.
- The desk shows the season's five latest decisions.

Rivals and panels:
- Changes before a season's first race make no rivals, and deleting that race doesn't stop later ones from counting.
- The committee's list names each member's divisions this season, and then any other boats that they're a rival of, even retired ones. It says "Votes on every division" only if there's neither.
- A change is judged by the stake that its maker had before it. So a race officer on a panel can list themselves as crew in that division, and leave it.
- Someone who is only waiting to fill a short panel isn't on it, so a person with a stake may unseat them or list them as crew, and that goes on no record.
- Each voter names any figure that the cap has room for, and can change it until the decision. A vote only counts while its voter is on the panel, and counts again if they come back to make it up.
- Voting pauses while the boat has too few races, or the panel is smaller than the season's smallest.
- Until the close, only a vote decides an appeal, and not a panel that shrinks to those who have voted. That's the vote that gives one figure more than half of the panel, or else one after which all have voted.
- If all have voted and no figure has more than half, or at the close, the result is the largest change that more than half of the whole panel went at least as far as, or else no change.

The timetable:
- A season has 0 to 30 days to reply, 1 to 60 days to vote or no close, and 0 to 99 new races between appeals. Its form offers 7, 14 and 2. A day is 24 hours.
- Voting opens when the days to reply have passed since the lodging, or sooner once everyone who owned the boat at the lodging is ready. Whoever lodged it counts as ready, and a boat with no owner waits the full time.
- "Ready" is refused once voting has opened. An owner who has since left the boat, or been disabled, is waited for, and someone who has become an owner since isn't.
- Voting closes the days to vote after it opened, and a pause doesn't stop the clock.
- At the close, an appeal expires if voting is paused, or if no more than half of the panel have voted. That's no decision, so the boat can be appealed again at once, and nobody can see its votes any more.
- If the server is down at the close, the appeal ends on restart and is dated then, and so is its adjustment.
- In the moment between a close and the appeal's ending, it takes no reply, withdrawal or date, and a change to the season, committee, fleet or races is refused with a request to try again.

"Applies from":
- An appeal's date has to be after its lodging, by 90 days at most. Changing or clearing it leaves the votes and the timetable as they are.
- Every member sees the date and who set it, even after the appeal has ended. It stands if its setter later gains a stake or stops being an admin. Earlier dates, and who cleared one, go on no record.
- The adjustment is for races that start after the date or the decision, whichever is later. A decision for no change ignores the date.
- While an adjustment waits, the boat's screen, the list of boats and the desk show the handicap in force, and the coming one with its date. The suggestion, the chart and the cap go by the coming one.
- Nobody can appeal a boat while its adjustment waits, and the refusal says until when, in UTC.
- An adjustment goes on waiting into a new season. It counts toward the cap of the season that decided it, and the boat needs no new races between appeals in a later one.

Mail:
- Each mail goes to one person, even one who hasn't accepted their invitation yet. It has the boat, a link to the appeal, and the next deadline in UTC or the result.
- At the lodging, those who own the boat then are told, apart from whoever lodged it.
- When voting opens, the panel is told. Anyone who joins it afterwards is told then.
- The admins are told of a panel that's short when voting opens, and of each change that takes one from enough people to too few after that.
- Halfway to the close, each panel member who hasn't voted is reminded.
- At a decision or an expiry, whoever owns the boat then is told, and whoever lodged it. Nobody is told of a withdrawal, a lapse, or a pause for too few races, which stops no other mail.
- A mail that can't be sent is tried for three days, and can arrive twice after a crash. A late one gives the deadline as it then stands. Unless it's a result, it's dropped if the appeal has ended, or if it no longer applies, as with a reminder to someone who has since voted.

Boats and people:
- Anyone can change their own name. An admin can change anyone else's role, and disable or enable them. A race officer can invite members, disable those who aren't on the committee, and enable them again, even if an admin disabled them.
- Someone joins the committee only after accepting their invitation, and being disabled ends their seat.
- An invitation can't be withdrawn while its person is listed aboard a boat, or if they have been at any time since this season's first race was entered. Disabling them ends their link, though disabling its sender doesn't.
- Inviting an address again before it's accepted gives that account the new name and role, and it stays aboard its boats.
- An account can save 5,000 changes in a day.
- Sail numbers and division names are unique, ignoring case, spaces and characters that don't show.
- The same owners in another order are no change of owners. Nor is adding or deleting a boat, so a rival may delete one that hasn't raced, and add it again with other owners. It's then a new boat.
- A boat that's in a race or has been appealed can't be deleted, but can be retired, which leaves it off new race sheets. A division can only be deleted while it's empty.

Older data:
- The records of panels, deleted races and past divisions begin with the release that added them. An appeal that was open then keeps its panel, and if the season had a race, whoever was in a division then stays a rival.
- A season from before there were timetables has 0 days to reply, no close and 0 new races between appeals. Mail is sent only for what has happened to its appeals since that upgrade.
