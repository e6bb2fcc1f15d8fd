# Game Night Champion

One standings table for every board game that a group of friends plays, written in Stet.

Someone at the table logs a game's length and finishing order, and another player confirms it. Everyone stakes a point per quarter hour against each opponent, up to the host's cap. So an hour's game for four scores +12, +4, −4 and −12. The app shows the season's totals, each player's wins against what their tables' sizes predict, their best and worst games, their record against each rival, and the race night by night. Everyone else at the table is told of a result once it counts, and can object to it. A visitor with no account can be seated as a guest, and can take that record over after joining, if a host approves. A host can fix a board game's spelling, which joins the records that it had split. A host ends the season to crown its champion.

## Starting it
You need Node 22.15 or later.

    stet run --watch                  # serves it at http://127.0.0.1:8081
    stet prove --thorough
    stet test --thorough --scripts    # also needs Chromium and Python 3

Create an account, with the code that `stet run` prints in place of a mail. Start a club, which makes you its host, and send your friends the link on its Members screen. There's no admin, and nothing to set up.

[NOTES.md](NOTES.md) has the rules, and what was decided where [the brief](SPEC.md) is silent.

## What's proved
The proofs take Stet's store and sign-in on trust, and say nothing of a request that panics. Those about the server stop at its replies, so how the page draws them is only tested.

About one game, for every table of up to 20, length and cap:
- The stake is the nearest number of quarter hours, at least one and at most the cap. A player wins it from each opponent they beat, and loses it to each one ahead.
- A game's points add up to exactly zero, and players who tie exchange nothing.
- Nobody scores less than someone they beat, or wins or loses more than the cap for each opponent.
- A player's rank is one more than the number who beat them.
- A game gives exactly one win, shared equally by those whom nobody beat. Each player is expected to win an equal share of it.

About a season, from its saved rows to the server's reply:
- The standings come from each of that season's games, once, under its own cap. They list everyone who played in a game that's confirmed and not struck out, once, and nobody else.
- Each player's points, wins, expected wins and number of games are the sums from those games. The points add up to zero, and both kinds of wins add up to the number of games.
- Ranks go by members' points alone, and equal points share a rank. Guests are unranked, and the rows go by points, with the guests below the members. Guests are in every sum above.
- When a host ends a season, the champions who are saved are just the members with the most points.
- A game's card has just its players, with their saved places, ranks and points, even while it waits. If the game counts, those are the points that it adds to their totals.
- A player's page has their totals from the standings, unless they have no counted game, and its head-to-head points add up to their total. The code that works out each head-to-head record is proved too. Passing those records and the player's rank on to that page is only tested.

These cover who scored what. The names, titles and guests' labels beside the numbers, best and worst games, the podium, and which games and rivals a list includes are only tested.

About every change that the server can make:
- Only a member who played, other than the reporter, confirms a game, and only in their own name. Nobody takes a confirmation back or replaces it.
- A game is logged by someone who played in it, and all its players are or were in the club, or are its guests. It's never logged or corrected to seat a guest who has been taken over, or only guests beside its reporter.
- Only its reporter corrects or withdraws a game, and nobody does once it's confirmed. The only other change to a result is a takeover, as below.
- Only a member who played, other than the reporter, objects to a game, and never has two objections to it. Nobody objects in another's name, and while a game exists, only an objection's author rewords or removes it.
- A correction keeps every objection and marks it. Nothing else marks one, and only its author unmarks it.
- Nobody marks a result as seen for someone else, and no such mark is ever removed.
- Only a host sets the cap, ends a season, strikes out or restores a game, changes the club, makes someone a host or removes someone else. The exception is that whoever starts a club makes themselves its host. Each strike and each change of the cap is recorded in that host's own name, and a new season starts with the last one's cap.
- Nobody makes someone else a member, brings them back, or renames another member. Only a member adds a guest, only a host renames one, and nobody removes one.
- No guest is saved as a champion.
- No new name, title or reason is blank. One that's already saved can stay, and a club's founder enters it under their account's name, whatever that is. Which characters count as blank is only tested.
- Nobody joins or returns to a club without its current invitation code. Its founder enters with the one that's made as they start it.
- No change takes away a club's last host, or forgets someone who was in it.
- A club has exactly one open season. A season that has ended never changes, and nor do its games. That leaves out its players' names, which can still be changed.

A server that refused everything would keep those rules. So it's also proved that these are accepted:
- A member who played, other than the reporter, can always confirm a waiting game in the open season, and it then counts. Its report, and any objection of their own, have to be as they saw them.
- A host can always remove another member, or change their role, if that role is as the host saw it.

That any other valid request is accepted, including a takeover or a fix, is only tested.

About takeovers:
- In every change that the server can make, a guest is only taken over by a current member who has asked, with the approval of a host other than them. That host and the time are recorded, and the record never changes.
- Such a change alters nothing in any game but who has that guest's seat, which goes to that member. So it marks no objection, and keeps the places, reporter, confirmer and strike. Like any change, it leaves ended seasons alone.
- Nobody asks in another's name, and only the asker or a host ends a request. Someone who leaves or is removed is left with none.
- An approval that's accepted hands over every one of the guest's games in the open season, and none of those had the member, so nobody is seated twice. It ends all the requests for that guest. The counted games and points that the host sent are the guest's true ones.
- Handing a game over moves its points and wins from the guest to the member, and changes nobody else's.
- Asking changes no game, and is refused if a game of the open season seats both people.

That hosts are told of requests, and warned that approval is final, is only tested.

About fixes to spelling:
- In every change that the server can make, only a club's host adds or undoes one of its fixes. A fix is saved with who made it and when, and is never reworded. Only the latest is undone. A new season starts with the last one's fixes, and one that has ended keeps its own.
- A fix or an undo changes nothing that's saved but the fixes of that club's open season. So it changes no game, objection or mark of a seen result, and no other club. Points, wins and ranks come from the games and the cap, as above, so it changes none of those.
- A fix is saved with just the old title and the new one that were sent.
- An undo takes away just the latest fix, and only if that's the one that the host was shown.
- The lookup of a spelling's title applies the fixes in the order that they were made.

No title on a screen is proved. It's only tested that the form sends the title that it was opened on, and that cards, records, the search, suggestions and warnings about duplicates follow a fix. The list of fixes is only tested too.

About new results:
- The number that the standings screen is sent is that of the open season's counted games which seat you, and which you didn't log, didn't confirm and haven't marked as seen.
- The list of new results has no other games. That its pages leave none out, and the number in the list of clubs, are only tested.
- Marking results as seen changes no game, season, club or member, so it confirms nothing and moves no points. If it's accepted, it marks just those of the club's games that it was sent.

About privacy:
- Each of the 14 queries in src/privacy.stet gives a stranger or a former member the refusal that an empty server would. That's every query about one club, other than the invitation's. It doesn't cover the list of one's own clubs, mutations' refusals or how long a reply takes.
- Joining succeeds only with the club's current code, and the query for that code answers only a host. That a removal replaces the code is only tested.
- The server opens a club's saved rows only on behalf of a current member, or to check the rules above, index its games or look up an invitation with the right code. Outside those 14 queries, it's only tested that this member is the caller. The rows' keys aren't covered, and they say who is in a club, which results they've seen and which guests they've asked for.

About the form's edits to a finishing order:
- Adding or removing a player doesn't change who beat whom, or who tied, among the others. Whoever is added comes last.
- Switching a tie changes no other tie between neighbors, and nobody's position in the list.
- Moving a player loses nobody, and leaves the others listed in the same order. Where the player lands, and who is tied afterward, are only tested.
- Applying takeovers to an edited order keeps every place, and gives a seat to nobody but the member who took its guest over. That the member does get it is only tested.
- The server saves an edited order exactly as it's sent, and only over the order that the form says it began from, or an identical one.

These cover one edit at a time. That the form shows and sends the right order, when a takeover or another correction arrives while it's open, is only tested, against a plain model on generated histories.

## What's checked at run time
- That a game seats 2 to 20 people, each once, and that its reporter is one of them, whenever one is saved.
- That no guest has a member's id, on every change. It's proved that only members change games, so this is why a guest never logs, confirms or objects.
- That each club has one open season and owns its rows, and that no guest has a member's id, when the server starts on data that another build saved. The other rules aren't checked on such data.

## What's only tested
- Best and worst games and the race by night, against a plain model on generated seasons, and a player's biggest win and loss, by example. test/long_season.py also compares the points and wins from 1,000 games on the built server with a separate model.
- Which requests and approvals are accepted, and the totals and champions that follow, against a plain model on generated histories.
- Which fixes are accepted, and the cards, players' records, suggestions and warnings about duplicates that follow, against a plain model on generated histories with undos and ended seasons.
- That a later version shows the same table for a season that has ended. Points aren't saved, so test/ended_seasons.py starts the built server on data from earlier versions, and checks four final tables, whose games have every size of table from 2 to 20.
- That older data opens with its objections unmarked, its counted games as new results, and no guests or fixes, by test/older_data.py.
- That data with invisible names, titles and reasons opens unchanged, and that its club can play on, by test/invisible_texts.py.
- That nothing else tells an outsider about a club, and that members aren't sent each other's email addresses.
- That the rules refuse a bad change, and that a host who is demoted or removed is refused each of their old powers. The access test still prints "not tested" for a removed host calling `set_host`, since it can't replay their own promotion. src/roster.tests has that scene.
- That a removed member stays out whichever mutation they send, by test/removed_member.py.
- Dates, guests' names, and on generated cases, members' unique names and the warning about duplicates.
- That every query, and a takeover, stays quick in a club with 3,000 games, 100 guests and 1,000 fixes, by test/crowded_club.py.
- That a game's form is stopped while a guest is typed or being added, and that a club's screens fit from 320 wide with long names for seasons and members.
- Screens that are out of date, people acting at once, lost replies, crashes and restarts.
- Everything else on the page.

Nothing stops two friends from agreeing on a false result, or one person from joining with two accounts. The others can see both, and a host can strike such games out. Withdrawing a game takes its objections with it, so a reporter can be rid of one by withdrawing the game and logging it again. NOTES.md ends with the other known limits.

## Reading the code
- share/scoring.stet scores one game, and src/tallies.stet adds up a season.
- src/state.stet and src/game.stet have what's saved, and src/rules.stet has the rules for changing it. Run `stet accept` after changing a saved type.
- src/access.stet and src/permissions.stet say who may see and do what. src/routes.stet lists the files that the page calls.
- src/reporting.stet logs and corrects games, and share/reordering.stet has what a correction keeps of an edited finishing order.
- src/guests.stet adds and renames guests, and src/takeovers.stet gives their games to members.
- src/fixes.stet adds and undoes fixes to spelling, and src/titles.stet works out what each board game is then called.
- Most claims are on the functions that they describe. src/promises.stet has those about mutations, src/privacy.stet the one about outsiders, and src/proofs/ and site/src/proofs/ have lemmas.
- site/src/ has the screens, starting from app.stet.
- src/friends.tests has the club that most tests start from.

The page uses Stet's look, data tables, pagination, sortable list, combobox, menus, tabs, dialogs, toasts, avatars and icons. It leaves out two parts that might have fit:
- MultiSelect, for choosing a game's players. Tapping names in finishing order is quicker on a phone than typing them. Guests can be many, so a combobox finds those who have no button.
- Tooltips, for explaining the table's columns. A phone can't hover, so the explanations are on the page.

The chart is drawn by hand, since Stet has no part for one.

## Putting it online
Stet's pages are experimental. The app is meant for friends. On a public server, anyone can create an account, and nothing limits how much it saves. So one account can fill the server's memory, and then no club can save a game.

Take a backup before an upgrade. A release from before there were fixes or guests won't start on data that has any, and one from before objections and results could be marked won't on data that has such marks. If someone's device has an unsent finishing order from before orders were kept whole, its form says that it couldn't be put back.

For a hosting service, run `stet release --verify --target x86_64-linux-gnu` and then `stet deploy docker`, which adds a Dockerfile and out/backup. Ship everything in out/, and give it these settings. `stet doc DEPLOY BACKUPS` has the rest.
- HOST=0.0.0.0 serves other machines, and PORT is 8080 by default. HOSTS lists the names that people call it by, separated by commas, such as notes.example.com or a router's nas.lan or nas.fritz.box. The server refuses any other, apart from an address or a local name such as localhost.
- STET_BEHIND_PROXY=https says that a proxy in front of it handles TLS. With no proxy, as on a local network, set it to `none`. Passwords and cookies then travel unencrypted.
- DATA is the folder that it saves in, which has to be on a disk that lasts. After the first start, set DATA_THERE=1, so that it won't start empty if that disk is missing. Back it up with `out/backup --from FOLDER --to NEW_FOLDER`, and never with cp.
- SMTP is the mail relay's HOST:PORT, and SMTP_LOGIN is user:password@HOST if it needs a login. MAIL_FROM is the sender's address, and SITE_URL is where a mail's links lead. Without these the server starts, but nobody can create an account. To try it with no relay, set SMTP=log, which prints the mail.
