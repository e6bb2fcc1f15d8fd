# Reviews

## 2027-01-08, at 342e822
Three bugs. None loses a saved game, leaks a club, or adds up points wrongly.

### Bugs, worst first
1. **A takeover puts a tie that nobody entered into an open correction.**
   - Input: Ann logs Azul, 30 minutes, as Ann, Flo (guest), Bo, Cy. She opens "Correct it" and moves Cy to the top. Before she saves, a host approves Di's takeover of Flo.
   - Right: the form shows Cy +6, Ann +2, Di −2, Bo −6. NOTES.md says that an open form for a correction "shows the member in their seat".
   - Seen: the form has five players, with both Flo and Di, and Di tied with Ann. Save is stopped with "A row was removed while you were editing". After "Use theirs", it shows and saves Cy +6, Ann 0, Di 0, Bo −6. Nothing points out the tie, though it's in the preview. After "Keep mine", the save is refused.
   - Moving Flo to the top also shows both. If Ann had removed Flo, Di appears, tied with Bo, and a second press saves that.
2. **The form for a fix can rename a different board game at the first press.**
   - Input: the club has a confirmed "Catan", and Bo's waiting "Asul". The host opens "Fix its spelling" on Asul. Before she types, Bo corrects his game's title to "Catan". She types "Azul" and presses "Fix it" once.
   - Right: nothing is saved. NOTES.md says, "If the title has changed since the form was opened, the first press is stopped."
   - Seen: the form's heading changes to Catan, and the press saves the fix “Catan” to “Azul”, so every game of Catan is now Azul. The same happens if it's another fix, of "Asul" to "Catan", that arrives before she types. It can be undone.
3. **Between equal totals, an accented letter comes after Z.**
   - Input: Bo beats Cy at "Zooloretto" and at "Écosystème", for 60 minutes each.
   - Right: Bo's best game and Cy's worst are Écosystème. NOTES.md says that "the first in the alphabet is named".
   - Seen: both are Zooloretto.

### For the owner to decide
Each of these was seen. The limits that NOTES.md lists as accepted are left out.
- **Should Confirm be held for a moment after the cards move?** Azul and Go both wait for Cy and Di. Di confirms Azul just as Cy is about to, and Go's card takes its place on Cy's screen. His click, 0.1 s later, confirms Go. A confirmation can't be taken back, though he can object and a host can strike the game out.
- **Should a reporter be able to shed an objection?** Di objects, Bo withdraws the game and logs it again, and Cy confirms it. It counts with no objection, and Di is only told of a new result. README.md says so, but it isn't among the accepted limits.
- **Should a mistaken fix be mendable without undoing later ones?** After "Azul" to "Asul", and a fix of another game, "Asul" to "Azul" is refused. The host has to undo both, and make the good one again. This is an open question in NOTES.md.
- **Should a fix reach an ended season?** If the season of the ticket's first case ends before the fix, Ann's best game in it stays Azul for good. This is the other open question.
- **Should "Log this game" wait for a guest who is being added?** With requests 3 s late, Bo seats himself and Cy, enters the new guest Flo, and presses it before her row appears. The game is logged for two, with no warning.
- **Should an empty form's date follow the clock?** "Log a game", left open from March 1 to March 3, logs the game on March 1 unless the reporter notices the date.
- **Should the search ignore spaces at its ends?** "Azul " finds no games of Azul, and a phone's keyboard often adds that space.
- **Should a title or a name that can't be seen count as blank?** A lone zero-width space (U+200B) is accepted as a game's title, a fix's title and a guest's name. And a member can be called "bo" followed by a blank Braille cell (U+2800), beside the real "bo".
- **Should a fix that changes nothing be refused?** "Azul" to "Azul" is accepted and listed, and is then the one that Undo takes.

### What else was tried, and held
- 120 random histories of 150 steps on the built server, against a separate model of what's accepted, points, players' board games, cards' titles, objections, duplicates and new results. They had takeovers, fixes, undos, ended seasons and titles with odd capitals, accents and spacing. The tables and lists were the same after a kill and a restart.
- A stranger sending each mutation about a club, who got the same refusal as for no club. Extreme pages, seasons and dates. 100 races of two confirmations, a withdrawal and a correction, each with just one winner.
- In Chromium, a double click and a double tap on Confirm and on marking results as seen, which each acted once.
- In scenes, a minute of lost replies while logging, a correction changed from a second device or reloaded, an objection whose card left the screen, a member removed while looking, and random presses.
- 5,000 games of up to 20 players, where the standings and a player's page each took about 0.1 s.
- Screens 390 wide. A title of 60 letters with no space runs out of the fix form's error message, and pushes the points out of sight in a player's "Game by game". No real title is like that.
