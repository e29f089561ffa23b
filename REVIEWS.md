# Reviews

## 2027-01-09, of 2b05bd9
Two bugs, both after an invitation is withdrawn. Neither loses data.

### What was tried
- **The built server,** with 300 boats, 120 races and 300 open appeals. Every implied handicap and suggestion matched a separate calculation in exact fractions. The slowest query, a panel member's desk, took 0.7 s. A stranger and figures past the cap were refused. Seventy votes at once moved each of ten handicaps once, and sending them again after `kill -9` changed nothing.
- **The page, in scenes:** a race corrected while boats are added, retired or deleted, with a reload and with Back; two people editing one boat or one date; a vote from two tabs; a shared browser; distances in German and English; a date in the hour that daylight saving skips. Nothing was saved wrongly. At 58 races, the chart's labels run together, but the table under it is right.
- **The gaps that README.md and NOTES.md name.** Those that could hurt someone are under "For the owner".

Each case starts from the club in src/two_boats.tests, with the season `timed`. Ann owns Tern. Rex, an admin, owns Gull, and Oz, a race officer, is its crew. Both boats are in Sport, at 100, and one race has been entered. The committee is Bo, Cy, Di and Ed.

### Bugs
**1. A rival gets a vote if their invitation is withdrawn and sent again.**
- Input: Oz invites pat@example.com, lists Pat as Gull's crew, and enters a race. Pat hasn't accepted yet. Oz takes Pat off Gull, and withdraws the invitation. Later the same address is invited again, Pat accepts, and Admin seats Pat. Ann appeals Tern, and Pat, Bo and Cy vote −12.
- Right answer: Pat stands aside, and the appeal stays open with two votes of four. NOTES.md says that whoever is in a division after the season's first race is a rival for the rest of that season. Pat does stand aside if the invitation is sent again without being withdrawn.
- What it did: Pat was on the panel, the vote counted, and Tern went to 88. Nothing warned anyone.

**2. An appeal waits for an owner who has no name.**
- Input: Oz invites Pat at a mistyped address, and lists Pat as Tern's second owner. Rex appeals Tern. To mend the address, Oz takes Pat off Tern, withdraws the invitation, invites the right address, and lists Pat again. Ann says "Ready for the vote".
- Right answer: the appeal's screen says who is awaited, as it did before the withdrawal, or else that it will wait the full time.
- What it did: every member saw "It opens sooner once is ready.", and before Ann was ready, "It opens sooner once ann and are ready." Nobody can open the vote early, since Pat is told "Only those who owned the boat when this was lodged can say that they're ready."

### For the owner
The documents allow each of these, and each was seen. In the first five, a race officer who is the boat's rival acts alone, and no screen shows that they did.
1. **Should a rival be able to correct the races behind an open appeal?** After two votes of +12, Oz changed Tern's time to 0:59:00. The suggestion went from +12 to −12, and the votes stood. In another run, with votes of +9, +6 and +4, Oz marked Gull DNF a minute before the close, and put its time back a minute after. The appeal expired instead of giving +4. You've ruled that a pause expires an appeal whoever caused it, but here nobody can find out who did.
2. **Should a rival be able to change the boat's owners?** Oz listed himself as Tern's only owner, lodged an appeal, and put Ann back. Voting opened at once, so Ann lost her seven days, and she got no mail. He then listed himself again and replaced her reply with "We agree.", which showed as "Tern's owners, in reply". Her words were gone. He can also disable her before a lodging, and she then isn't mailed.
3. **Should a rival be able to thin the committee just before an appeal?** Oz listed Bo and Cy as Gull's crew, and took them off again. That bars them from Sport for the season, and the next appeal was paused with a panel of two.
4. **Should rivalry begin when the first race is entered, or when it's sailed?** In a new season, Oz was on the committee. He left Gull after the first race was sailed, entered that race, and then voted on Tern.
5. **Should an old race count as new once its start is changed?** After a decision for no change, Oz moved two earlier races' starts to after it, and Tern could be appealed again with no race sailed.
6. **Should an appeal end by itself when its panel shrinks to those who have voted?** Bo, Cy and Di voted +9, +6 and +4, and Admin unseated Ed. It showed "3 of 3 have voted", and stayed open with nobody mailed. It waits for the close, or for one of them to save their vote again. In a season with no close, it was still open 25 days later.
7. **Should a decision keep its panel's names?** After one, Bo renamed himself "rex", and the decided appeal listed "rex" on its panel. The records of panel changes and deleted races keep the name from the time.
8. **Should a decision at the close be dated at the close, if the server was down?** Voting closed at day 14, the appeal's date was day 15, and the server came back at day 17. The adjustment applied from day 17, so a race at day 16 had the old handicap. If that race began a series, the boat sails it under two handicaps.

Three more did as the documents say. Oz deleted the only race, took Gull's first handicap from 100 to 160 and entered the race again, with the deletion on record. Rex lapsed Tern's appeal by starting a season. A clock that jumped past a close ended the appeal for good.
