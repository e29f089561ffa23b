# Handicap Appeals

A yacht club's appeal desk. The race officer enters boats and finishing times. For each boat, the app charts the handicap that would have put it level with the middle of the fleet in each race, and suggests the median. Any owner can appeal a handicap, and the committee members who don't sail in that division vote on the adjustment. NOTES.md has the rules, and the questions that the brief left open.

## Starting it
It's written in Stet, and its tests and `stet run --watch` need Node 22.15 or later.

    ADMIN_EMAIL=you@example.com ADMIN_PASSWORD=a-long-password stet run --watch

Sign in at http://127.0.0.1:8081, and the first screen lists what to set up. Everyone else joins by invitation, and until mail is set up, each invitation's link is printed in the terminal. The server also starts with no settings, but then has no admin.

    stet prove --thorough             # proves the claims
    stet test --thorough --scripts    # runs every test, and opens the built page in Chromium
    stet accept                       # records the stored types, after they change

Start reading at src/state.stet, which has the data, src/rules.stet, which every change has to pass, and src/access.stet, which says who may do what. The arithmetic is in share/, and the page is in site/.

## What's proved, and what's only tested
These are proved for every mutation, and are also checked before each change is saved:

| Proved | Only tested |
|-|-|
| A vote is cast only by a committee member, for themselves, who didn't lodge the appeal, and who neither owns nor crews a boat in that division, now or when it was lodged | That everyone else on the committee gets to vote |
| A decision is the verdict of that panel, which is no smaller than the season allows. A verdict never moves a handicap further than most of the votes that it's given | Collecting those votes, and which figure a split panel gets |
| A decision rests on at least the season's minimum number of races | Finding the races that count |
| An adjustment is a whole number, comes only from a decision, and leaves the boat's total for the season within the cap. The cap is tested on every vote, which is why that holds | Adding up that total |
| A race is saved with the handicaps in force at its start, and no correction changes them | Which adjustments were in force, when some came before the race and some after |
| A boat that has raced keeps its first handicap, and a season that has had an appeal keeps its rules | Finding whether it has |
| An appeal is lodged by an owner in their own name, and never changes once it has ended | Finding whether someone owns a boat |
| Only a race officer or an admin enters divisions, boats and races, and only an admin changes seasons or the committee | Who may invite people, give roles and see addresses |

In the arithmetic, it's proved that a corrected time is right to the nearest second, that no more than half of the values lie on either side of a median, that an implied handicap is the nearest whole one to the middle that it's given, and that a suggestion is as near to the median as the cap allows. That the right times are fed to these is only tested.

Saved votes can be opened only by the rules and by one function, which is proved to admit only the appeal's panel. That no reply gives a vote away is tested. The result itself says something, especially of a small panel.

Nothing about the page is proved. Its tests read back the figures, lists and chart against answers worked out by hand. Others try stale screens, several people at once, lost replies, crashes, and generated requests from each role.

The app trusts its race officers to enter true times and crews, and its admins to choose the committee fairly, even if they sail themselves. Admins can demote or disable each other.

## Stet's page parts
The page uses Stet's look, data tables, dialogs, menus, toasts, tooltips and MultiSelect. The chart is drawn by hand, since there's no part for one. The race sheet is a form and not the data table's editable grid, because a race is saved whole, and a form keeps a draft and merges two officers' corrections.

## Putting it online
Stet's pages are experimental, and `stet doc KNOWN.pages` lists their known bugs.

For a hosting service, run `stet release --verify --target x86_64-linux-gnu` and then `stet deploy docker`, which adds a Dockerfile and out/backup. Ship everything in out/, and give it these settings. `stet doc DEPLOY BACKUPS` has the rest.
- HOST=0.0.0.0 serves other machines, and PORT is 8080 by default. HOSTS lists the names that people call it by, separated by commas, such as notes.example.com or a router's nas.lan or nas.fritz.box. The server refuses any other, apart from an address or a local name such as localhost.
- STET_BEHIND_PROXY=https says that a proxy in front of it handles TLS. With no proxy, as on a local network, set it to `none`. Passwords and cookies then travel unencrypted.
- DATA is the folder that it saves in, which has to be on a disk that lasts. After the first start, set DATA_THERE=1, so that it won't start empty if that disk is missing. Back it up with `out/backup --from FOLDER --to NEW_FOLDER`, and never with cp.
- ADMIN_EMAIL and ADMIN_PASSWORD add an admin. Use an address that's yours, since its mail can reset the password. If no admin can sign in, a new address adds another.
- SMTP is the mail relay's HOST:PORT, and SMTP_LOGIN is user:password@HOST if it needs a login. MAIL_FROM is the sender's address, and SITE_URL is where a mail's links lead.
