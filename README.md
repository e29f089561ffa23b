# Handicap Appeals

A yacht club's appeal desk. The race officer enters boats and finishing times. For each boat, the app charts the handicap that would have put it level with the middle of the fleet in each race, and suggests the median. Any owner can appeal a handicap, and the committee members who haven't been in its division this season vote on the adjustment. The boat's owners first get time to reply, voting then runs to a close, and those concerned are told by mail. An admin can have the adjustment wait for a date, such as the start of the next series. NOTES.md has the rules, and the questions that are still open.

## Starting it
It's written in Stet, and its tests and `stet run --watch` need Node 22.15 or later.

    ADMIN_EMAIL=you@example.com ADMIN_PASSWORD=a-long-password \
      SMTP=log SITE_URL=http://127.0.0.1:8081 stet run --watch

Sign in at http://127.0.0.1:8081, and the first screen lists what to set up. Everyone else joins by invitation, and with those settings, each invitation's link and each notice about an appeal is printed in the terminal. The server also starts with no settings, but then has no admin.

    stet prove --thorough             # proves the claims
    stet test --thorough --scripts    # runs every test, and opens the built page in Chromium
    stet accept                       # records the stored types, after they change

Start reading at src/state.stet, which has the data, src/rules.stet, which every change has to pass, and src/access.stet, which says who may do what. The arithmetic is in share/, and the page is in site/.

## What's proved, and what's only tested
A boat's *rivals* are the owners and crew who have been in any division that it has been in, since the season's first race was entered. They have a *stake* in its appeal, and so does whoever lodged it. An appeal's *close* is its deadline for voting.

### For every change
These are proved of every change, whether a member makes it or the server does at a close. They're also checked before each is saved (src/rules.stet):
- Only an appeal's panel votes on it, each for themselves. The panel is the committee members who were seated before the lodging and have no stake. If that's too few, those seated later make up the number, earliest first, unless they seated themselves.
- A decision counts just the panel's votes, once each, and the panel is no smaller than the season allows.
- A decision is for the figure that more than half of the panel named. Failing that, once all have voted or voting has closed, it's for the largest change that more than half of the whole panel went at least as far as, or else for no change.
- Only someone who owned the boat at the lodging says that they're ready, for themselves and before voting opens, and it's never taken back.
- An appeal never expires before its close. At the close, it's only decided if more than half of the panel have voted, and it still has enough races and a large enough panel. Otherwise it can only expire, with the true reason.
- A decision rests on at least the season's minimum number of races. Those are just this season's races that the boat and another finished, each counted once.
- A decision records its time, those races, the boat's handicap before it and how far that had moved in the season, and who stood aside, with a true reason for each.
- An adjustment is a whole number, comes only from a decision, and leaves the sum of the boat's adjustments that season within the cap. That holds because the cap is checked on every vote, and again at the close.
- An appeal's "Applies from" date is after its lodging, by 90 days at most, and is saved with who set it. An adjustment applies from that date or its decision, whichever is later, and counts toward the cap of the season that decided it. A decision for no change ignores the date.
- A race is saved with each boat's first handicap plus the adjustments that applied before its start. No correction or series of corrections changes a boat's handicap in it, even if the boat is taken off and put back.
- A race records the name of the division that each boat was in when it was first put on the sheet, and no correction changes that. An appeal records its boat's division at the lodging and at the decision, and those never change. Which of these a screen shows is only tested.
- The season only goes forward, one at a time. An earlier season can't be changed, and no race can be added to it, corrected or deleted.
- A boat that's in a race or has been appealed keeps its first handicap, and a season that has had an appeal keeps its rules and its opening.
- A race is only deleted with a record of its name, start, boats and handicaps, and of who did it and when. That record is never changed or removed.
- A person or a boat is only remembered as having been in a division if they were listed in it after the season's first race was entered.
- An appeal is lodged by a boat owner in their own name, and never changes once it has ended. Only the appealed boat's owners reply.
- Only whoever lodged an appeal withdraws it, and only before any vote. They can withdraw three about one boat in a season, though counting those is only tested.
- Only a race officer or an admin enters divisions, boats and races, and only an admin changes seasons or the committee.

These are proved too (src/harms.stet):
- No vote is saved before the owners have had their days or are ready, or once voting has closed.
- No adjustment goes further than more than half of the whole panel voted to go.
- Only an admin with no stake in an appeal sets, changes or clears its date, and never once it has ended or its voting has closed.
- Nobody with a stake in an open appeal takes anyone off its panel, except by starting a season.
- Once the season's first race has been entered, no rival changes the owners of a boat that they don't own, and nor does whoever lodged its open appeal.
- None of a boat's rivals votes on it.
- Nobody who has been listed aboard since the season's first race was entered has their invitation withdrawn that season, and nothing else removes an account. That inviting their address again finds the same account, and that disabling them ends their link, are only tested.
- Everyone who leaves or joins an open appeal's panel goes on its record, with the time and whose change it was. Nothing on that record is changed or removed.
- No race is saved with a finish that's still in the future.

These are true of a new club, and it's proved that no change makes them false (src/harms.stet):
- A boat has at most one open appeal. The store also checks that on every change, by a unique index.
- Every open appeal that has a close has an alarm, a timer in the server, that's due by then.
- No race that starts at or before an appeal's "Applies from" date is saved with that appeal's adjustment.
- Every boat stays within the cap of every season that it was adjusted in.
- No season has a race that started before its opening.
- No boat is listed twice in a race, or is in two races with the same start.
- Every race has the handicaps that were in force at its start, unless the server's clock has been set back to before a saved race. If one of its boats is then adjusted, that race keeps its handicaps, but can't be corrected.

**Where these stop.** The rules go by the owners, crew and races that are listed. A race officer with no stake can list anyone as a boat's owner, even themselves, and so can a rival before the season's first race, or on a boat that they add. Any race officer can change the crew and the races, even one with a stake, and even so that an open appeal expires. That goes on no record unless it changes an open appeal's panel, deletes a race or leaves a boat off one.

The rules also go by accounts, and not by people. Another address is another person, so a rival who is invited at a second one can vote with it. So can someone whose invitation an earlier release let be withdrawn.

A race officer can delete a race and enter it again, so that mistakes can be mended. With a start on the other side of an adjustment, it then has other handicaps. And a boat that has never been appealed can be given a new first handicap once it's in no race. Members can see the deleted race, or that the boat was taken off it, with the handicaps that it had. A decision's own record of the race isn't affected.

Races, lodgings and decisions from before this app recorded divisions don't say which one the boat was in. So they go on showing the one that it's in today.

The proofs also say nothing of rows that an earlier release saved, or of who was in a division before it was upgraded, and they take the store's word for how its tables work. Four rules are only checked at run time: that a boat's division exists, that only a race officer can set someone else's name, that a panel's record gains nothing that didn't happen, and that the season, committee, fleet and races don't change between an appeal's close and its ending. Unique sail numbers and division names are checked by the store.

### That the app does what it's asked
These are proved:
- An appeal is accepted just when it's from an owner, and the boat has enough races, no open appeal and no adjustment that's waiting. If the boat has had a decision this season, it also needs enough new races since that applied.
- "Ready" is accepted just when it's from an owner who is still awaited, before voting opens.
- A panel member's vote is accepted if voting is open and isn't paused, their screen is up to date, and the cap has room for it and for the votes so far. It's saved as it was cast, and decides the appeal if it settles it.
- A vote is refused if the number of races, their median or the voter's own vote isn't as their screen had it.
- An admin with no stake and an up-to-date screen can set a date within the limits, or clear it, until the appeal ends or its voting closes. It's saved as it was sent, and leaves the votes and the rest of the appeal as they were.
- A boat is saved as it was sent, with its division, owners and crew. The check on a change to its owners refuses nobody but its rivals and whoever lodged its open appeal, and nobody who owns it.
- The divisions that are found for a committee member are just those that they've been in this season, and the other boats are just their rivals outside those. That the committee's list names them is only tested.
- The race that's made from a sheet has just the sheet's times. That this is the race which is then saved is only tested.
- The times that are worked out for voting to open and close are the moments at which it does.
- An alarm that rings after an open appeal's close decides it or lets it expire, unless the code stops with an error. It would stop if the result broke the cap. Checking each vote should rule that out, but that isn't proved. It's only tested that alarms do ring, on time and after a restart or a crash.

Who is mailed, when, and what it says are only tested, and so is that mail which is down or not set up holds nothing up. One test draws what happens during an appeal, and compares the refusals, the ending, who is mailed and when the adjustment applies with a slow model.

It's only tested that a valid race, boat, reply or change of season or committee is accepted, and that a reply or a season is saved as sent. So is who may invite people, give roles and see addresses, and that the records have the right names and reach the screen. One test draws changes to the committee and the fleet, and compares the panel, the refusals and the record with a slow model. Another does so for the divisions that races, appeals and the committee's list show, and a third for which invitations can be withdrawn.

### The figures
For each race that counts, it's proved that the corrected time is right to the nearest second, that the middle of the fleet is the median of the other finishers' corrected times, and that the implied handicap is the nearest whole one to level with it. The suggestion is proved to go as near to the median of those as the cap allows, and to appear just when there are enough races. While an adjustment waits, it starts from the coming handicap.

It's only tested that each screen's query passes these on for the right boat, that a decided appeal shows its recorded figures, which handicaps the screens show as in force and as coming, the dates that a screen or a refusal gives, how a race's results are placed, and how a typed time is read.

### Secrets
It's proved that a member's request can open a saved vote only if they're on that appeal's panel, or were when it decided, and only for the ballot, the desk or voting. Otherwise, just the rules and the appeals' alarms can open one. So the code that words a mail can't.

That no reply gives away a vote or an email address in some other way, as by a count or a refusal, is only tested. Those tests play a scene twice with only the secret changed, for an open appeal, a decided one and an invitation. The result itself says something, especially of a small panel. So does the count of votes, which shows whether someone who leaves the panel had voted.

### The rest
Nothing about the page is proved. Its tests read back the figures, lists and chart against answers worked out by hand. Others try stale screens, several people at once, lost replies, crashes, and generated requests from each role.

## What's still trusted
- **Race officers list the true owners, crew and times.** The app only knows who sails where from those lists. It keeps a boat's rivals from changing its owners, and trusts every other race officer to list the true ones. Once the season's first race has been entered, a mistaken crew listing counts for the rest of the season, even if it's taken back at once. The owners who are listed at the lodging are the ones who are told and waited for.
- **The server's clock is right.** One that jumps forward past a close ends that appeal for good.
- **Admins choose the committee fairly,** before an appeal is lodged and when its panel is short, even if they sail themselves.
- **Each person has one account.** Admins can also make other admins, and demote or disable each other.

**A club whose admin races needs a second admin.** While an appeal in their division is open, they can't unseat or disable anyone on its panel, or set its date, so someone with no stake has to. And once the season's first race has been entered, it takes a race officer or an admin from outside a boat's division to change its owners, unless they own it.

## Stet's page parts
The page uses Stet's look, data tables, dialogs, menus, toasts, tooltips and MultiSelect. The chart is drawn by hand, since there's no part for one. The race sheet is a form and not the data table's editable grid, because a race is saved whole, and a form keeps a draft and merges two officers' corrections.

## Putting it online
Stet's pages are experimental, and `stet doc KNOWN.pages` lists their known bugs.

For a hosting service, run `stet release --verify --target x86_64-linux-gnu` and then `stet deploy docker`, which adds a Dockerfile and out/backup. Ship everything in out/, and give it these settings. `stet doc DEPLOY BACKUPS` has the rest.
- HOST=0.0.0.0 serves other machines, and PORT is 8080 by default. HOSTS lists the names that people call it by, separated by commas, such as notes.example.com or a router's nas.lan or nas.fritz.box. The server refuses any other, apart from an address or a local name such as localhost.
- STET_BEHIND_PROXY=https says that a proxy in front of it handles TLS. With no proxy, as on a local network, set it to `none`. Passwords and cookies then travel unencrypted.
- DATA is the folder that it saves in, which has to be on a disk that lasts. After the first start, set DATA_THERE=1, so that it won't start empty if that disk is missing. Back it up with `out/backup --from FOLDER --to NEW_FOLDER`, and never with cp.
- ADMIN_EMAIL and ADMIN_PASSWORD add an admin. Use an address that's yours, since its mail can reset the password. If no admin can sign in, a new address adds another.
- SMTP is the mail relay's HOST:PORT, and SMTP_LOGIN is user:password@HOST if it needs a login. MAIL_FROM is the sender's address, and SITE_URL is where a mail's links lead. Without them, appeals keep to their timetables but nobody is told. Each notice is then logged as failing, and given up after three days.
