# Notes

## Rules that always hold

### Points
1. Everyone stakes one point per quarter hour against each opponent, up to the cap. They win it from those they beat, lose it to those ahead, and exchange nothing with those they tie.
2. The points from any game, and so from any season, add up to exactly zero, with guests included.
3. A game counts only once it's confirmed, and only while it isn't struck out.

### Games
4. A game is logged by a member who played in it, in their own name. It has 2 to 20 players, who are the club's members or its guests, and nobody is seated twice. It can't be logged or corrected so that everyone but its reporter is a guest.
5. Only a member who played, other than the reporter, can confirm a game or object to it, and only in their own name. A host is no exception, and guests never log, confirm or object. A confirmation is never taken back or replaced.
6. Each player has at most one objection to a game. While the game exists, only an objection's author rewords or removes it.
7. Only its reporter can correct or withdraw a game, and nobody can once it's confirmed. A takeover is the only way that a confirmed game's seat changes hands.
8. A saved finishing order has just the players, places and ties that its reporter entered, apart from a member standing in for a guest they took over. Two orders are never blended.
9. Only a host can strike a game out, in their own name, or restore it.
10. Only I can mark a result as seen for me, and that never confirms a game or changes anyone's points.

### Seasons
11. Only a host can set the cap, or end a season. Every change of the cap is recorded, with the name of whoever made it.
12. A club has exactly one open season. Once a season has ended, neither it nor any of its games ever changes, and later versions of the app show the same table for it.
13. A season's champions are just the members, former ones included, who had the most points among its members when it ended. A guest is never a champion.

### Members and guests
14. Only a host can change the club, give a role or remove someone else. A club always has a host, and never forgets anyone who has been in it.
15. Nobody puts someone else in a club, brings them back to it, or changes their name. Guests are the exception: any member can add one, only a host can rename one, and nobody removes one.
16. Nobody joins or returns to a club without its current invitation code, apart from its founder on starting it.
17. A guest's games become mine only if I ask, and a host other than me approves. Only I make my request, and only I or a host can end it. A guest is taken over once, for good, and can't be seated again. Who took them over, who approved it and when are recorded.
18. A takeover gives the member the guest's seats in all the open season's games, and changes nothing else about any game. It never seats anyone twice, marks an objection, or changes anyone else's points.

### Titles and names
19. Only a host fixes a spelling or undoes a fix, and it affects only their own club. Each fix is recorded with who made it and when, and only the latest can be undone. A fix's first press applies only to the title that its form was opened on.
20. A fix or an undo changes no game. So it changes nobody's total points, wins or rank, marks no objection, and makes no result new.
21. A new name, title or reason is refused if it has only spaces and invisible characters. Whatever is already saved still opens, unchanged.

### Who sees what
| Who | Sees | Does |
|-|-|-|
| A visitor | The sign-in form | Creates an account |
| Anyone with an account | The name of a club whose invitation link they hold, and nothing else of it | Starts a club, or joins one by its link |
| A player | All of their club's games, standings, seasons, members, guests, takeovers and fixes, and their own requests | Logs, confirms and objects to games that they played in, marks their own results as seen, adds guests, asks to take one over, changes their own name, and leaves |
| A host | The same, the invitation link, and everyone's requests | The same, apart from leaving. Also sets the cap, ends seasons, strikes games out, fixes spellings and undoes fixes, renames guests, approves or declines others' requests, and manages the club and its members |
| Someone who has left | Nothing of that club | Joins again by its current link |

Nobody sees anyone else's email address.

## Other rules that a user would notice

### Scoring and standings
- A game's length is rounded to the nearest quarter hour, and even the shortest game stakes one point.
- At a table of five, each player is expected to win a fifth of a game. Players who tie for first share one win equally.
- Members with equal points share a rank, and can share the title. Someone with no counted game isn't ranked, and someone who has left keeps their games and their place.
- Guests score like anyone else, count toward a table's size, and have a player's page and head-to-head records. They're labeled wherever they're named. The standings list them by points and unranked, and keep them below the members however the table is sorted. The podium, the race and leaders go by members alone.
- A player's best and worst games are the board games at which they've won and lost the most points, and need a total above or below zero. Between equal totals, the first in the alphabet is named. Their own page also has their biggest single win and loss.
- On a game's card, someone who beat nobody has no medal, even if everyone tied for first.
- The standings show the 12 oldest games that are waiting for you, and link to the unconfirmed games for the rest.
- On a phone, the standings show each name, its points and its "vs expected" without swiping. From 320 wide, no season's name makes the page scroll sideways, and the season picker cuts one short with "…" if need be.

### Seasons
- A new club's cap is 8. A cap is from 1 to 96, since a game is at most 24 hours long. A new cap applies to the whole of the open season, and every member sees who changed it and when.
- Ending a season starts the next, with the same cap. Games that were still waiting never count.
- A game goes into the season that's open when the server gets it. It can't be dated in the future, before that season began, or before 2000. The first season takes older games, so that a club can enter its history. A date passes if it's right in any time zone.

### The forms for a game
- The form suggests up to 500 titles, from this season and the last, as they're spelled after the club's current fixes.
- A player who is moved ties with nobody, and splits a tie that they're dropped into. Someone who has left can't be given a seat.
- The 8 newest guests have buttons after the members', and a field finds any guest or adds one. A guest who is added takes the next seat, and stays in the club even if the game is never logged. If the table fills up meanwhile, the form says so, and their name stays in the field. While that field isn't blank, or a guest is still being added, the form saves nothing and says why.
- A form is kept on the device until it's sent, canceled or discarded, even through a sign-out. A new game from an earlier day is only offered, but a correction is put back however old it is.
- In a correction, an order that the reporter hasn't edited follows the saved one. If they have edited it and another is saved meanwhile, the form keeps theirs and shows the other, and saves nothing until they choose either one.
- If a guest is taken over while a form is open, a new game that has them is refused, with a message that names the member. A correction shows the member wherever its reporter has put the guest, or nowhere if the guest was removed, and its first press is stopped. If it seats both, it keeps both, and is refused until one is removed.

### Objections, strikes and duplicates
- An objection has a reason, and can be made even once the game is confirmed. It isn't a veto, so any other opponent can still confirm the game. Its author can drop it, clear it by confirming, or replace it with an unmarked one by objecting again. If a correction has unseated them, they can only drop it. It stays if they leave the club, and goes if the game is withdrawn.
- A correction keeps every objection, and marks each as made before the last correction, unless the form was unchanged. A game whose objections are all marked is still disputed, but no longer waits for its reporter.
- Striking a game out takes a reason. The game stays in the list, with that reason and the host's name.
- A waiting game is marked as a possible duplicate if another that isn't struck out, in any season, has the same day and finishing order, and a title that reads alike. Both titles are taken as fixed, by the fixes of the waiting game's season. It can still be confirmed, since it may be a rematch.

### New results
- A member's new results are the open season's counted games that seat them, which they didn't log, didn't confirm and haven't marked as seen. Objecting to one leaves it new. If there are any, the list of clubs gives their number, and so does a line above the open season's standings, which links to their cards.
- One button marks as seen just the new results on that screen, on every device, even one that was struck out meanwhile. A mark outlasts a strike. If the list has changed while it was shown, the first press is stopped, since a result may have arrived out of sight.

### Titles and fixes
- Titles that differ only in capitals or in spaces at their ends are the same board game.
- A host fixes a board game's spelling from any of its cards, even one that's waiting, struck out or in an ended season. The new title has a title's usual limits, and may differ only in capitals. If the title has changed since the form was opened, the first press names the title that it has now, and a second renames that one, unless it has changed again.
- The board game then goes by the new title as the host typed it, and so do later games with the old spelling. If that title was already in use, the two become one, with the host's capitals. The search finds it by the new title alone. Its cards also say what their reporters typed, unless that differs only in spaces at its ends, and a correction starts from what was typed.
- A fixed title can be fixed again, and its earlier spellings follow it. Only an undo brings one of those back: a fix to it is refused, with a message that names the title that it was sent to.
- The Games screen links to the club's fixes, newest first and 12 to a page. Any host can undo the latest, which then leaves the list. Fixes carry over into the next season and can be undone there, but an ended season keeps the titles that it ended with.

### Names
- Names and titles read alike if they differ only in capitals, extra spaces or invisible characters, which include the blank Braille cell (U+2800).
- No two members of a club have names that read alike, even if one has left. A guest can't be given the name of any member or guest, even one who has left or been taken over, but a member may take a guest's name.
- A saved name or title that would be refused today, such as an invisible one or a second "Bo", doesn't stop a form that leaves it as it is. An account's name can't be changed, so one that's invisible is still its name in a club that it starts, until it's changed there.

### Members and takeovers
- A club's hosts are whoever starts it, and anyone whom a host promotes. A host can't leave or change their own role, so another host has to make them a player first.
- Removing someone replaces the invitation link, so that they can't come back by the old one.
- A member asks for a guest, or withdraws the request, on the Members screen. It lapses if they leave or are removed, and outlasts the end of a season. They may ask again after it's declined, and may take over several guests.
- Hosts see the requests on the open season's standings, four to a page, each with the guest's counted games and points. If those have changed since they were shown, the first press is stopped. A host is warned that approval is final.
- Asking and approving are both refused while any game of the open season seats both people, even one that's waiting or struck out.
- A takeover ends the other requests for that guest. The member can then confirm the guest's waiting games and object to any, and those that count are new results. The guest stays a guest in ended seasons, and a host can still rename them.

### Known limits
The owner has accepted each of these.
- The cap is per opponent, as the stake is, so one long game at a large table can still decide a season. A host can lower the cap.
- A season doesn't save its scoring, so rule 12 means that the scoring can't change.
- There's no quota and no operator, since the app is for friends. One account can fill the server, and then no club can save a game.
- A game that nobody confirms never counts, even one for two, so its loser can block it.
- Nothing stops two friends from agreeing on a false result. Whoever has the link joins at once, so a member can also confirm their own games from a second account. The others can see both, and a host can strike such games out.
- A name can be copied with letters from another alphabet, or with a blank Braille cell between two words, which is ignored and isn't a space.
- A guest can't object, so two members can gain points by seating made-up guests last. The only check is that a host can strike such a game out.
- Highlighting someone in the race chart, and then picking a season that they aren't in, leaves every line faded.
- Between equal totals for a best or worst game, an accented letter comes after Z.
- The dialog for ending a season doesn't mention disputed games or waiting takeovers, though either could change the champion.
- Enter in the guests' field seats a guest whose name only contains what was typed, so "Al" seats Sal.
- A suggested length stays if another game is then picked, and may come from a game that was struck out.
- A doubled space inside a title makes a different board game.
- A host can't remove someone who has just left, so has to replace the link to keep them out.
- If the cards move just as someone presses Confirm, they may confirm a different game.
- A reporter can be rid of an objection by withdrawing the game and logging it again.
- An empty form for a game keeps the date that it was opened on, even on a later day.
- The search doesn't ignore spaces at its ends, so "Azul " finds no games of Azul.
- A fix that changes nothing is accepted and listed, and is then the one that Undo takes.
- On a phone, a very long title with no space runs out of the fix form's messages, and pushes the points out of sight in a player's "Game by game".
