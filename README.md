# Game Night Champion

One standings table for every board game that a group of friends plays, written in Stet.

Someone at the table logs a game's length and finishing order, and another player confirms it. Everyone stakes a point per quarter hour against each opponent, up to the host's cap. So an hour's game for four scores +12, +4, −4 and −12. The app shows the season's totals, each player's wins against what their tables' sizes predict, their best and worst games, their record against each rival, and the race night by night. A host ends the season to crown its champion.

## Starting it
You need Node 22.15 or later.

    stet run --watch                  # serves it at http://127.0.0.1:8081
    stet prove --thorough
    stet test --thorough --scripts    # also needs Chromium and Python 3

Create an account, with the code that `stet run` prints in place of a mail. Start a club, which makes you its host, and send your friends the link on its Members screen. There's no admin, and nothing to set up.

[NOTES.md](NOTES.md) has the rules, and what was decided where [the brief](SPEC.md) is silent.

## What's proved
About scoring, for every table, length and cap:
- The stake is the nearest number of quarter hours, at least one and at most the cap. A player wins it from each opponent they beat, and loses it to each one ahead.
- A game's points add up to exactly zero, and players who tie exchange nothing.
- Nobody scores less than someone they beat, or wins or loses more than the cap for each opponent.
- Given a season's games, each player's total is the sum of their points from those that are confirmed and not struck out, and the totals add up to zero. Finding those games, and ranking and drawing the totals, are only tested.

About every change that the server can make:
- Only a member who played, other than the reporter, confirms a game, and only in their own name. The check of who may confirm also lets every such player confirm a waiting game. That it's then saved is only tested.
- A game is logged by someone who played in it, and all its players are or were in the club.
- Only its reporter corrects or withdraws a game, and nobody does once it's confirmed.
- Only a host sets the cap, ends a season, strikes out or restores a game, changes the club, makes someone a host or removes someone else. The exception is that whoever starts a club makes themselves its host. Each change of the cap is recorded, and no change takes away a club's last host.
- A season that has ended never changes, and nor do its games.

About privacy: a club's saved rows are opened only for a current member, apart from the rules above and the lookup of an invitation, which needs the right code. That each query asks on behalf of its real caller is only tested.

The proofs take Stet's store and sign-in on trust.

## What's only tested
- Wins and expected wins, ranks, champions, best and worst games, and head-to-head records. test/long_season.py also compares the points and wins from 1,000 games on the built server with a separate model.
- That joining takes the current link, that one club learns nothing of another, and that members aren't sent each other's email addresses.
- Dates, unique names, objections and the warning about duplicates.
- Screens that are out of date, people acting at once, lost replies, crashes and restarts.
- Everything on the page.

That a game seats 2 to 20 people, each once, is checked whenever one is saved.

Nothing stops two friends from agreeing on a false result, or one person from joining with two accounts. The others can see both, and a host can strike such games out.

## Reading the code
- share/scoring.stet scores one game, and src/tallies.stet adds up a season.
- src/state.stet and src/game.stet have what's saved, and src/rules.stet has the rules for changing it. Run `stet accept` after changing a saved type.
- src/access.stet and src/permissions.stet say who may see and do what. src/routes.stet lists the files that the page calls.
- site/src/ has the screens, starting from app.stet.
- src/friends.tests has the club that most tests start from.

The page uses Stet's look, data tables, pagination, sortable list, combobox, menus, tabs, dialogs, toasts, avatars and icons. It leaves out two parts that might have fit:
- MultiSelect, for choosing a game's players. Tapping names in finishing order is quicker on a phone than typing them.
- Tooltips, for explaining the table's columns. A phone can't hover, so the explanations are on the page.

The chart is drawn by hand, since Stet has no part for one.

## Putting it online
Stet's pages are experimental.

For a hosting service, run `stet release --verify --target x86_64-linux-gnu` and then `stet deploy docker`, which adds a Dockerfile and out/backup. Ship everything in out/, and give it these settings. `stet doc DEPLOY BACKUPS` has the rest.
- HOST=0.0.0.0 serves other machines, and PORT is 8080 by default. HOSTS lists the names that people call it by, separated by commas, such as notes.example.com or a router's nas.lan or nas.fritz.box. The server refuses any other, apart from an address or a local name such as localhost.
- STET_BEHIND_PROXY=https says that a proxy in front of it handles TLS. With no proxy, as on a local network, set it to `none`. Passwords and cookies then travel unencrypted.
- DATA is the folder that it saves in, which has to be on a disk that lasts. After the first start, set DATA_THERE=1, so that it won't start empty if that disk is missing. Back it up with `out/backup --from FOLDER --to NEW_FOLDER`, and never with cp.
- SMTP is the mail relay's HOST:PORT, and SMTP_LOGIN is user:password@HOST if it needs a login. MAIL_FROM is the sender's address, and SITE_URL is where a mail's links lead. Without these the server starts, but nobody can create an account. To try it with no relay, set SMTP=log, which prints the mail.
