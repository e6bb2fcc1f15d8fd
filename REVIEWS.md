# Reviews

## 2027-01-08, at c77a28f
A second look at the same code, so the earlier review's three bugs still stand. Four more, all in the page. None loses a saved game, leaks a club, or adds up points wrongly.

### Bugs, worst first
1. **Two corrections of one game are merged into a tie that nobody entered.** This is like the earlier review's first bug, but needs no takeover, and offers no choice.
   - Input: Bo logs Azul, 30 minutes, as Bo, Cy, Di. He opens "Correct it" on one device and adds Ann, without saving. On another he adds the guest Flo, and saves. Then he goes back to the first.
   - Right: Ann and Flo have different places, or he's asked which order to keep. Each was added in last place, and he never pressed Tie.
   - Seen: the form shows Bo +8, Cy +4, Di 0, Flo −6 and Ann −6, with the last two tied. The first Save is stopped with "this has changed since you opened it", which names no tie and has no "Keep mine" or "Use theirs". The second saves the tie.
   - If the other device saved Bo, Cy, Flo, Di, then Ann is tied with Di.
2. **On a phone, the season picker's name runs out of its box and off the screen.**
   - Input: end a club's first season, keeping the suggested name. Open any player's page on a screen 390 wide.
   - Right: the picker says "Season 2", and the page fits.
   - Seen, in Chromium as a phone: "Season" is printed over the picker's arrow, the "2" is off the screen, and the page is 400 wide. If the season is called "Winter League 2026–27", that page is 496 wide. The Games screen is then 453 wide, and its bar of links is pushed off the bottom of the screen.
3. **A correction from an earlier day is put back in its form.**
   - Input: Bo logs Azul as Bo, Cy, Di. He opens "Correct it", adds Ann, and goes to Members without saving. He opens the form again 40 hours later.
   - Right: it shows the saved game, and offers the old edit, as "Log a game" does. NOTES.md says of a game's form, "One from an earlier day is offered, and not put back."
   - Seen: Ann is already seated fourth, above a note that this was typed earlier. If that's wanted, NOTES.md should say so.
4. **The race chart can be left with every line faded.**
   - Input: on Season 1's standings, highlight Di in the chart. Then pick Season 2, in which she has no counted game.
   - Right: nobody is highlighted, so the lines are drawn as usual.
   - Seen: all of them are barely visible, and Di has no button there to switch that off.

### For the owner to decide
Each of these was seen.
- **Should ending a season warn of disputes and of requests to take over a guest?** Ann and the guest Flo are both on +12. Di has asked for Flo, and Bo has objected to one of Ann's wins. The dialog asks "Crown Ann?" and mentions neither, though either could change the champion, and neither can once the season has ended.
- **Should "Log this game" stop for a guest's name that's typed but not picked?** Bo seats two members, types "Flo" in "Find or add a guest", and presses it. The game is logged for two, with no warning.
- **Should Enter seat a guest whose name only contains what was typed?** With a guest called Sal, typing the new guest "Al" and Enter seats Sal.
- **Should a suggested length follow the game that's picked?** Bo picks Twilight Imperium by mistake, which fills in 480 minutes, and then picks a game that last took 30. The length stays 480, which stakes 8 points and not 2. A length is also suggested from a game that was struck out for having the wrong one.
- **Should a second space inside a title make a different board game?** "Ticket to Ride" with one doubled space gets its own row, which reads just like the other. With +4 in each, Bo's best game is Azul on +6.
- **Should a host be able to remove someone who has just left?** Di leaves while Ann is being asked "Remove Di?". The removal is refused, so the link isn't replaced, and Di joins again by it. Ann has to know to press "Replace link".

### What else was tried, and held
- Accounts, in Chromium: joining by a link with a wrong code, a reload, a taken name and a taken address. A password changed under another device's open form, whose typing was hidden from the next user and came back for its owner.
- The form for a game, in Chromium: 80 random ties and drags, by mouse and by finger, against a separate model. Six time zones from −12 to +14, four other languages, a year of five digits, and one draft in two tabs, over plain http too. In scenes: odd lengths, two clubs' drafts, and yesterday's draft beside today's.
- A club of 30, with names and titles in several scripts and with markup in them: sorting, paging, changing season from a later page, searching for symbols or on a slow network, bad addresses, and widths from 320 to 1,280.
- The screens that the server draws, which escaped markup and showed nothing to a visitor or a removed member.
- Six kills and stops under eight writers, which lost none of 1,867 accepted games. A second server on the same data and a flipped bit were refused. Data cut in half opened with the earlier half, and a line in the log. Missing mail settings and a dead relay didn't stop anyone signing in.
- `stet release` passed. Its `--verify` step, `stet deploy docker` and so backups couldn't be tried, since this copy of Stet lacks those tools.

## 2027-01-08, at 342e822
Three bugs. None loses a saved game, leaks a club, or adds up points wrongly.

### Bugs, worst first
1. **A takeover puts a tie that nobody entered into an open correction.**
   - Input: Ann logs Azul, 30 minutes, as Ann, Flo (guest), Bo, Cy. She opens "Correct it" and moves Cy to the top. Before she saves, a host approves Di's takeover of Flo.
   - Right: the form shows Cy +6, Ann +2, Di −2, Bo −6. NOTES.md says that an open form for a correction "shows the member in their seat".
   - Seen: the form has five players, with both Flo and Di, and Di tied with Ann. Save is stopped with "A row was removed while you were editing". After "Use theirs", it shows and saves Cy +6, Ann 0, Di 0, Bo −6. Nothing points out the tie, though it's in the preview. After "Keep mine", the save is refused.
   - Moving Flo to the top also shows both. If Ann had removed Flo, Di appears, tied with Bo, and a second press saves that.
2. **The form for a fix can rename a different board game at the first press.**
   - Input: the club has a confirmed "Catan", and Bo's waiting "Asul". The host opens "Fix its spelling" on Asul. Before she types, Bo corrects his game's title to "Catan". She types "Azul" and presses "Fix it" once.
   - Right: nothing is saved. NOTES.md says, "If the title has changed since the form was opened, the first press is stopped."
   - Seen: the form's heading changes to Catan, and the press saves the fix “Catan” to “Azul”, so every game of Catan is now Azul. The same happens if it's another fix, of "Asul" to "Catan", that arrives before she types. It can be undone.
3. **Between equal totals, an accented letter comes after Z.**
   - Input: Bo beats Cy at "Zooloretto" and at "Écosystème", for 60 minutes each.
   - Right: Bo's best game and Cy's worst are Écosystème. NOTES.md says that "the first in the alphabet is named".
   - Seen: both are Zooloretto.

### For the owner to decide
Each of these was seen. The limits that NOTES.md lists as accepted are left out.
- **Should Confirm be held for a moment after the cards move?** Azul and Go both wait for Cy and Di. Di confirms Azul just as Cy is about to, and Go's card takes its place on Cy's screen. His click, 0.1 s later, confirms Go. A confirmation can't be taken back, though he can object and a host can strike the game out.
- **Should a reporter be able to shed an objection?** Di objects, Bo withdraws the game and logs it again, and Cy confirms it. It counts with no objection, and Di is only told of a new result. README.md says so, but it isn't among the accepted limits.
- **Should a mistaken fix be mendable without undoing later ones?** After "Azul" to "Asul", and a fix of another game, "Asul" to "Azul" is refused. The host has to undo both, and make the good one again. This is an open question in NOTES.md.
- **Should a fix reach an ended season?** If the season of the ticket's first case ends before the fix, Ann's best game in it stays Azul for good. This is the other open question.
- **Should "Log this game" wait for a guest who is being added?** With requests 3 s late, Bo seats himself and Cy, enters the new guest Flo, and presses it before her row appears. The game is logged for two, with no warning.
- **Should an empty form's date follow the clock?** "Log a game", left open from March 1 to March 3, logs the game on March 1 unless the reporter notices the date.
- **Should the search ignore spaces at its ends?** "Azul " finds no games of Azul, and a phone's keyboard often adds that space.
- **Should a title or a name that can't be seen count as blank?** A lone zero-width space (U+200B) is accepted as a game's title, a fix's title and a guest's name. And a member can be called "bo" followed by a blank Braille cell (U+2800), beside the real "bo".
- **Should a fix that changes nothing be refused?** "Azul" to "Azul" is accepted and listed, and is then the one that Undo takes.

### What else was tried, and held
- 120 random histories of 150 steps on the built server, against a separate model of what's accepted, points, players' board games, cards' titles, objections, duplicates and new results. They had takeovers, fixes, undos, ended seasons and titles with odd capitals, accents and spacing. The tables and lists were the same after a kill and a restart.
- A stranger sending each mutation about a club, who got the same refusal as for no club. Extreme pages, seasons and dates. 100 races of two confirmations, a withdrawal and a correction, each with just one winner.
- In Chromium, a double click and a double tap on Confirm and on marking results as seen, which each acted once.
- In scenes, a minute of lost replies while logging, a correction changed from a second device or reloaded, an objection whose card left the screen, a member removed while looking, and random presses.
- 5,000 games of up to 20 players, where the standings and a player's page each took about 0.1 s.
- Screens 390 wide. A title of 60 letters with no space runs out of the fix form's error message, and pushes the points out of sight in a player's "Game by game". No real title is like that.
