# Reviews
Each review describes the code as it was then. Since the two below, their bugs have been fixed, apart from the link under `stet run --watch`, which README.md's settings now avoid. The owner has answered question 2 with a rule about who changes a boat's owners, and settled the others as the app did.

## 2027-01-09, of 2b05bd9
Two bugs, both after an invitation is withdrawn. Neither loses data.

### What was tried
- **The built server,** with 300 boats, 120 races and 300 open appeals. Every implied handicap and suggestion matched a separate calculation in exact fractions. The slowest query, a panel member's desk, took 0.7 s. A stranger and figures past the cap were refused. Seventy votes at once moved each of ten handicaps once, and sending them again after `kill -9` changed nothing.
- **The page, in scenes:** a race corrected while boats are added, retired or deleted, with a reload and with Back; two people editing one boat or one date; a vote from two tabs; a shared browser; distances in German and English; a date in the hour that daylight saving skips. Nothing was saved wrongly. At 58 races, the chart's labels run together, but the table under it is right.
- **The gaps that README.md and NOTES.md name.** Those that could hurt someone are under "For the owner".

Each case starts from the club in src/two_boats.tests, with the season `timed`. Ann owns Tern. Rex, an admin, owns Gull, and Oz, a race officer, is its crew. Both boats are in Sport, at 100, and one race has been entered. The committee is Bo, Cy, Di and Ed.

### Bugs
**1. A rival gets a vote if their invitation is withdrawn and sent again.**
- Input: Oz invites pat@example.com, lists Pat as Gull's crew, and enters a race. Pat hasn't accepted yet. Oz takes Pat off Gull, and withdraws the invitation. Later the same address is invited again, Pat accepts, and Admin seats Pat. Ann appeals Tern, and Pat, Bo and Cy vote −12.
- Right answer: Pat stands aside, and the appeal stays open with two votes of four. NOTES.md says that whoever is in a division after the season's first race is a rival for the rest of that season. Pat does stand aside if the invitation is sent again without being withdrawn.
- What it did: Pat was on the panel, the vote counted, and Tern went to 88. Nothing warned anyone.

**2. An appeal waits for an owner who has no name.**
- Input: Oz invites Pat at a mistyped address, and lists Pat as Tern's second owner. Rex appeals Tern. To mend the address, Oz takes Pat off Tern, withdraws the invitation, invites the right address, and lists Pat again. Ann says "Ready for the vote".
- Right answer: the appeal's screen says who is awaited, as it did before the withdrawal, or else that it will wait the full time.
- What it did: every member saw "It opens sooner once is ready.", and before Ann was ready, "It opens sooner once ann and are ready." Nobody can open the vote early, since Pat is told "Only those who owned the boat when this was lodged can say that they're ready."

### For the owner
The documents allow each of these, and each was seen. In the first five, a race officer who is the boat's rival acts alone, and no screen shows that they did.
1. **Should a rival be able to correct the races behind an open appeal?** After two votes of +12, Oz changed Tern's time to 0:59:00. The suggestion went from +12 to −12, and the votes stood. In another run, with votes of +9, +6 and +4, Oz marked Gull DNF a minute before the close, and put its time back a minute after. The appeal expired instead of giving +4. You've ruled that a pause expires an appeal whoever caused it, but here nobody can find out who did.
2. **Should a rival be able to change the boat's owners?** Oz listed himself as Tern's only owner, lodged an appeal, and put Ann back. Voting opened at once, so Ann lost her seven days, and she got no mail. He then listed himself again and replaced her reply with "We agree.", which showed as "Tern's owners, in reply". Her words were gone. He can also disable her before a lodging, and she then isn't mailed.
3. **Should a rival be able to thin the committee just before an appeal?** Oz listed Bo and Cy as Gull's crew, and took them off again. That bars them from Sport for the season, and the next appeal was paused with a panel of two.
4. **Should rivalry begin when the first race is entered, or when it's sailed?** In a new season, Oz was on the committee. He left Gull after the first race was sailed, entered that race, and then voted on Tern.
5. **Should an old race count as new once its start is changed?** After a decision for no change, Oz moved two earlier races' starts to after it, and Tern could be appealed again with no race sailed.
6. **Should an appeal end by itself when its panel shrinks to those who have voted?** Bo, Cy and Di voted +9, +6 and +4, and Admin unseated Ed. It showed "3 of 3 have voted", and stayed open with nobody mailed. It waits for the close, or for one of them to save their vote again. In a season with no close, it was still open 25 days later.
7. **Should a decision keep its panel's names?** After one, Bo renamed himself "rex", and the decided appeal listed "rex" on its panel. The records of panel changes and deleted races keep the name from the time.
8. **Should a decision at the close be dated at the close, if the server was down?** Voting closed at day 14, the appeal's date was day 15, and the server came back at day 17. The adjustment applied from day 17, so a race at day 16 had the old handicap. If that race began a series, the boat sails it under two handicaps.

Three more did as the documents say. Oz deleted the only race, took Gull's first handicap from 100 to 160 and entered the race again, with the deletion on record. Rex lapsed Tern's appeal by starting a season. A clock that jumped past a close ended the appeal for good.

## 2027-01-09, of 1e9f067
A second look, where the first didn't go. Four bugs, none of which loses data or changes a handicap. The code hasn't changed since the first review, so its two bugs still stand.

### What was tried
- **The page:** each member's screen in Chromium at 1,200 and 360 pixels, random steps, searching and sorting, odd votes, years and names, and forms left open while a season starts or an appeal ends.
- **Mail, through an SMTP relay:** odd addresses, and boat names with line breaks or other scripts. Full and missing mailboxes held up nobody else's mail, and the full ones got theirs after a restart.
- **Upgrades** from the data of 8c1ed15, 794fab6 and e658b3f. Decisions, panels and votes were kept, and an open appeal could then be given a date and decided.
- **The store and accounts.** The server refused a log that was cut short or damaged, and a folder that was in use. When two admins removed each other at once, one was always left.
- **Changes in a large club,** of 1,200 people, 600 boats and 100 open appeals. The slowest, unseating someone, took 1 s.
- **README.md's way of starting it,** and the named gaps that the first review left. Its steps for a hosting service and for backups weren't tried.

The cases start from the same club as above.

### Bugs
**1. The "Desk" tab does nothing.**
- Input: sign in to the built server, go to Boats, and click "Desk" in the navigation bar.
- Right answer: the desk opens. It's where members see what's waiting for their vote or reply, and where a new admin finds the steps to set up.
- What it did: the page stayed on Boats, and threw "this link has data that doesn't fit in its address, such as an empty part of its path". The tab has no address on any screen, at either width. In a scene, `tab.click("Desk")` panics. Clicking the app's name does open the desk.

**2. Started as README.md says, an invitation's link opens a blank page.**
- Input: start it with `stet run --watch` and README.md's two settings. Sign in at port 8081, invite someone, and open the link that's printed in the terminal.
- Right answer: "Choose a password". README.md gives that link as the way to join until mail is set up.
- What it did: the link was to port 8080, where Chromium showed an empty page with no message. It works if the port is changed to 8081 by hand, and so does the link from a plain `stet run`.

**3. Moving a boat to another division rewrites last season's results and appeals.**
- Input: Bo owns Puffin, in Cruiser, and Oz is seated too. Ann appeals Tern, and Bo, Cy and Di vote +6. Admin starts a new season, and Oz moves Tern to Cruiser.
- Right answer: last season's race and appeal still have Tern in Sport. NOTES.md says that an earlier season and its races never change.
- What it did: the race's results, the list of appeals and the decided appeal all said Cruiser. So the appeal showed Bo, a Cruiser owner, on the panel for a Cruiser boat, and Oz, who is in Sport, standing aside as "Sails in the same division". Nothing said that Tern had moved.

**4. The club's screen says "Votes on every division" of someone who has to stand aside.**
- Input: Oz lists Bo as Gull's crew, and takes him off again. Oz then merges the divisions, by moving both boats to Cruiser and deleting Sport. Ann appeals Tern.
- Right answer: the committee's list shows that Bo can't vote on those boats, since admins choose the committee by it.
- What it did: it said that Bo "Votes on every division", and he stood aside on the appeal.

### For the owner
Each was seen, and the documents allow it or say nothing. They're numbered on from the first review's.

9. **Should an admin with a stake be able to disable admins and make new ones while the appeal is open?** Rex disabled Admin, and invited his own second address as an admin named "Admin". With that he set Tern's date to day 90, and unseated Bo, who had voted +12. The appeal said "Set by Admin" and "by Admin's change", and nothing named Rex. An admin's invitation also still works after its sender has been disabled.
10. **Should a rival choose who fills a short panel?** Admin seated Flo as a reserve. Rex unseated her and seated Gus, which went on no record. When Admin then unseated two others, the record said that Gus joined "by Admin's change". Someone whom Rex seats on a short panel can read the votes and notes at once.
11. **Should inviting an address again replace the person?** Oz invited Pat Smith at a household's address, listed Pat as Tern's owner, and then invited Sam Smith at the same address. With no warning, Pat was gone from People, and Sam owned Tern. Sending a race officer's invitation again also makes them a member, unless the role is chosen again.
12. **Should anyone be mailed about a pause for too few races?** With the only race deleted, the panel was told that voting had opened, and later "You haven't voted", though nobody could vote. Nobody was told when the race was entered again, and the appeal expired for want of votes.
13. **Should owners be able to hold off a rival's appeal with their own?** Tern's two owners each lodged and withdrew three appeals in turn. For 24 days, Rex was told that Tern already had an open appeal. Any vote would have stopped a withdrawal.
14. **Should a boat's new owner get time to reply?** After Rex appealed, Tern passed from Ann to Flo. Ann said "Ready for the vote", which opened it at once, and Flo got no mail.

Four more did as the documents say. Oz enabled a member whom Admin had disabled. Admin cleared a date after two votes, with no record or mail. A race that was being typed when a season started was saved in the new one. After the clock was set back across a race and its boat was adjusted, that race couldn't be corrected.
