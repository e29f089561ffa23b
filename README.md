# Handicap Appeals

This is a yacht club's appeal desk. Each boat has a handicap, an allowance in seconds per mile that lets unlike boats race together, and any owner can appeal one. The race officer enters the boats and their finishing times, and a boat's *corrected time* is its own less its handicap for each mile. For each race, the app works out the handicap that would have put a boat level with the median corrected time of the other finishers, and it suggests the median of those.

An appeal first gives the boat's owners time to reply. A *panel* from the handicap committee then votes on the adjustment, up to a deadline called the *close*, and those concerned are told by mail. The boat's *rivals* have no vote. They are the owners and crew who have been in any division that it has been in since the season's first race. They, and whoever lodged the appeal, have a *stake* in it. An admin with no stake can have the adjustment wait for a date, such as the start of the next series. NOTES.md has the exact rules.

## Trying it
The app is written in Stet. Run this in the project's folder, to start it on a new, empty data folder:

    DATA=$(mktemp -d) SMTP=log ADMIN_EMAIL=admin@example.com ADMIN_PASSWORD=a-long-password stet run

Open http://127.0.0.1:8080, and sign in with that address and password. You are called Admin. With `SMTP=log`, each mail is printed in the terminal instead of being sent.

1. **Start a season.** On Club, press "Start a season". Name it Spring, clear its Opening, set both Minimum races and Smallest panel to 1, and press "Start". On the same screen, add a division called Sport.
2. **Invite two members.** On People, invite Ann at ann@example.com and Bo at bo@example.com. The terminal prints a link for each. Open each link and set a password, but don't sign in with it yet.
3. **Choose the committee.** Go back to http://127.0.0.1:8080/people, and turn on the Committee switch for Admin and for Bo.
4. **Add two boats.** On Boats, add Tern, with sail number 1 and Ann as its owner. Add Gull, with sail number 2 and Admin as its owner. Put both in Sport, with a first handicap of 100.
5. **Enter a race.** On Races, enter one called Opener, of 5 miles, that started on 2 January 2027 at 11:00. Tern took 1:00:30, and Gull took 1:00:00. Each is allowed 500 seconds, so the results show corrected times of 0:51:40 for Gull and 0:52:10 for Tern.
6. **Appeal.** Sign out, sign in as Ann, and open Tern. It lost by 30 seconds over 5 miles, so its "Median implied" is 106 and its "Suggested adjustment" is +6. Press "Appeal this handicap", give any grounds, and lodge it. Voting opens at once, since Ann is Tern's only owner. Bo is the panel, and Admin stands aside as "Sails in the same division".
7. **Vote.** Sign out, sign in as Bo, and press "Review and vote" on the desk. The form offers 6, so press "Cast vote". The appeal now says "Adjusted by +6, from 100 to 106", and Ann's mail about it is printed.

Boats now lists Tern at 106, while Opener's results still have it at 100. Stop the server with Ctrl-C. src/readme.tests follows these same steps.

## What's proved, and what's only tested
A proved rule holds for every input. A tested one has only been tried on some.

**These are proved of every change to the data,** whether a member makes it or the server does at a close:
- Only an appeal's panel votes on it, each for themselves, and never anyone with a stake. No vote is taken before the owners have had their time or are ready, or after the close.
- A decision is what the panel's votes come to, and no adjustment goes further than more than half of the whole panel voted to go. It needs the season's smallest panel and its minimum number of races, and it records those races and who stood aside.
- An appeal never expires before its close, and then only for a true reason. One that has ended never changes, and a boat has at most one that's open.
- Only a decision changes the handicap of a boat that's in a race or has been appealed. A boat's adjustments in a season stay within the cap, because that's checked on every vote and again at the close.
- A race is saved with the handicaps that were in force at its start, and no correction changes them or the divisions that it recorded. No adjustment applies to a race that starts by its appeal's date.
- Nobody with a stake in an open appeal takes anyone off its panel, except by starting a season, or sets its date. After the season's first race, they can't change the boat's owners unless they are one, and nor can any rival. A rival's account can't be removed that season.
- Each deleted race, and each change to an open appeal's panel, goes on a record that never changes. An earlier season and its races never change either, and nor do a season's rules once it has had an appeal.
- Only a race officer or an admin enters divisions, boats and races, and only an admin changes seasons or the committee. Only a boat owner appeals, only the appealed boat's owners reply, and only those who owned it at the lodging say that they're ready.

**These are proved too:**
- Corrected times, the middle of the fleet, implied handicaps and the suggestion are worked out correctly, from just the races that count.
- An appeal, a "Ready for the vote", a vote or a date is accepted when the rules allow it and the sender's screen is up to date, and is saved as it was sent. A vote is refused if the number of races or their median has changed since the voter looked.
- An open appeal with a close has a timer that's due by then. When that rings after the close, it ends the appeal, unless the code stops with an error. It would stop if the result broke the cap, which checking each vote should rule out.
- A member's request can only open a saved vote if they're on that appeal's panel, or were when it decided. The code that words a mail can't open one.

**These are only tested:**
- Everything that the page shows, and that each screen is given the right figures, names and divisions.
- Who is mailed, when and what it says, that mail which is down holds nothing up, and that the timers do ring, even after a crash.
- That a valid race, boat, reply or change of season or committee is accepted, that a race, a reply or a season is saved as it was typed, how results are placed, and how withdrawals are counted.
- Who may invite people, give roles and see addresses, and that inviting an address again finds the same account.
- That no reply gives away a vote or an address indirectly. A result itself says something, especially of a small panel, and the count of votes shows whether someone who leaves the panel had voted.

Six rules are only checked as each change is saved. A boat's division exists, sail numbers are unique, and so are division names. Only a race officer or an admin sets someone else's name, and a panel's record gains nothing that didn't happen. The season, committee, fleet and races don't change between an appeal's close and its ending.

## Its limits
- **The rules go by what's listed.** A race officer with no stake can list anyone as a boat's owner, and so can a rival before the season's first race, or on a boat that they add. Any race officer can change the crew and the races, even so that an open appeal expires. That goes on no record unless it changes a panel, deletes a race or leaves a boat off one.
- **They go by accounts, and not by people.** A rival who is invited at a second address can vote with it. So can someone whose invitation an earlier release let be withdrawn.
- **A race can be deleted and entered again,** so that mistakes can be mended. With a start on the other side of an adjustment, it then has other handicaps. A boat that has never been appealed can also be given a new first handicap once it's in no race. Members can see the handicaps that the old race had, and a decision keeps its own record of it.
- **The proofs don't cover rows that an earlier release saved,** or who was in a division before an upgrade. Races and appeals from before divisions were recorded show the boat's division as it is today, even once such a race has been corrected.
- **A club whose admin races needs a second admin.** It takes someone with no stake to unseat a panel member or set a date, and someone from outside a boat's division to change its owners mid-season.

## What's trusted
- **Race officers list the true owners, crew and times.** After the season's first race, a mistaken listing counts for the rest of the season, even if it's taken back at once.
- **Admins choose the committee fairly,** even if they sail themselves, and each person has one account. Admins can make other admins, and demote or disable each other.
- **The server's clock is right.** One that jumps forward past a close ends that appeal for good. If it's set back to before a saved race, and one of that race's boats is then adjusted, the race can no longer be corrected.
- **Stet's store and libraries work as they say.** Its support for web pages is experimental.

## Putting it online
Run `stet release --target x86_64-linux-gnu`, copy everything in out/ to the server, and start out/main with the settings below. For a hosting service, add `--verify` and then run `stet deploy docker`, which writes a Dockerfile. Those two need tools that not every copy of Stet has.
- HOST=0.0.0.0 serves other machines, and PORT is 8080 by default. HOSTS lists the names that people call it by, separated by commas, such as appeals.example.com. The server refuses any other, apart from an address or a local name such as localhost.
- STET_BEHIND_PROXY=https says that a proxy in front of it handles TLS. With no proxy, as on a local network, set it to `none`. Passwords and cookies then travel unencrypted.
- DATA is the folder that it saves in, which has to be on a disk that lasts. After the first start, set DATA_THERE=1, so that it won't start empty if that disk is missing.
- ADMIN_EMAIL and ADMIN_PASSWORD add an admin, and without them there's none. Use an address that's yours, since its mail can reset the password. If no admin can sign in, a new address adds another.
- SMTP is the mail relay's HOST:PORT, and SMTP_LOGIN is user:password@HOST if it needs a login. MAIL_FROM is the sender's address, and SITE_URL is where a mail's links lead. Without them, nobody can be invited. Appeals keep to their timetables, but each notice is logged as failing, and given up after three days.

**Back up DATA regularly, and before each upgrade,** and keep the copies on another machine. Never copy it with cp while the server is running. Either stop the server and copy the whole folder, or use `out/backup --from FOLDER --to NEW_FOLDER`, which `stet deploy docker` also writes, and which works while it runs. To restore a folder that you copied, stop the server, point DATA at a copy of it, and start it again. Whatever was saved after the backup is then undone, including changed passwords and disabled accounts.

## Working on it
The tests, and `stet run --watch`, need Node 22.15 or later. The latter serves the page on port 8081, so give it SITE_URL=http://127.0.0.1:8081 too.

    stet prove --thorough             # proves the claims
    stet test --thorough --scripts    # runs every test, and opens the built page in Chromium
    stet accept                       # records the stored types, after they change

Start reading at src/state.stet, which has the data, and src/access.stet, which says who may do what. Every change has to pass src/rules.stet, which also proves src/harms.stet and src/soundness.stet. The arithmetic is in share/, the page is in site/, and AGENTS.md says what to watch for.

The page uses Stet's look, data tables, dialogs, menus, toasts, tooltips and MultiSelect. The chart is drawn by hand, since there's no part for one. The race sheet is a form and not the data table's editable grid, because a race is saved whole, and a form keeps a draft and merges two officers' corrections.
