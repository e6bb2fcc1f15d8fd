# Game Night Champion

This web app keeps one standings table for every board game that a group of friends plays. It's written in Stet.

Someone at the table logs a game's length and finishing order, and the game counts once another of its players confirms it. Everyone stakes a point per quarter hour against each opponent, up to a cap that the club's host sets. They win it from those they beat, and lose it to those ahead. So an hour's game for four scores +12, +4, −4 and −12.

The app shows the season's totals, each player's wins against what their tables' sizes predict, their best and worst games, and their record against each rival. A visitor with no account can be seated as a guest, and can take that record over after joining. A host can strike a game out, fix a board game's spelling, and end the season to crown its champion.

[SPEC.md](SPEC.md) is the owner's brief, and [NOTES.md](NOTES.md) has the detailed rules and the known limits.

## Trying it
You need Stet, and Node 22.15 or later. Start the server from this folder, and leave it running:

    stet run --watch

The first build takes a minute or two, so wait until it prints "Open http://127.0.0.1:8081". The server sends no mail when it's run this way, but prints each one in the terminal, so any address will do. It saves in the folder data/.

1. Open http://127.0.0.1:8081 and press **Create an account**. Enter `ann@example.com`, the name `Ann` and the password `a-password`, and press **Join**.
2. The terminal prints a mail that starts with a code. Enter that code, and press **Join** again.
3. Enter `Meeples` as the club's name, and press **Start the club**. Ann is now its host. Press **Copy link** to get its invitation link.
4. Open that link in a private window or another browser. Create an account for `bo@example.com` and `Bo` in the same way, and press **Join the club**.
5. In Ann's window, press **Log a game**. Enter `Azul` as the game and `30` as its length. Press **Ann** and then **Bo**, since the winner goes first, and press **Log this game**.
6. In Bo's window, the game appears under "Waiting for you". Press **Confirm**.

Half an hour stakes two points, so the standings now show Ann on +2 and Bo on −2.

## What's proved and what's only tested
These two commands run all the checks. The second also needs Chromium and Python 3.

    stet prove --thorough
    stet test --thorough --scripts

The proofs take Stet's store and sign-in on trust, and say nothing of a request that panics. Those about the server stop at its replies. These things are proved:

- **Games are scored by the rule above.** A game's points add up to exactly zero, players who tie exchange nothing, and nobody wins or loses more than the cap for each opponent.
- **The standings add up.** Each player's points, wins and expected wins are the sums from that season's counted games. Members are ranked by points, and the champions who are saved are just the members with the most.
- **Only someone who played, other than the reporter, can confirm a game.** Such a member can always confirm one that's waiting in the open season, if it's as they saw it. Once it's confirmed, nobody can correct or withdraw it.
- **Only a host sets the cap, strikes a game out, fixes a spelling or ends a season.** Only a game's reporter corrects it, and nobody joins a club without its current invitation code.
- **A takeover needs the member's request and the approval of a host other than them.** It moves the guest's points in the open season to that member, and changes nobody else's.
- **A fix to a spelling changes no game,** and so moves no points.
- **A season that has ended never changes,** and nor do its games. Its players can still be renamed.
- **A club's queries refuse outsiders.** Each query about one club, other than the invitation's, gives a stranger or a former member the refusal that an empty server would.

Two rules are checked as the server runs, and not proved: that a game seats 2 to 20 different players, including its reporter, and that no guest has a member's id. Data that another build saved isn't checked against most of the rules above.

These things are only tested:

- Every screen is only tested, as are the names and titles on it, and the finishing order that a form shows and sends.
- Best and worst games, the race by night and the warning about duplicates are compared with plain models on generated games.
- Tests show that valid requests are accepted, including takeovers and fixes. For nearly all requests, the proofs only rule out bad changes.
- Tests look for other ways that an outsider could learn about a club, or a member about someone's email address.
- Scenes cover people acting at once, screens that are out of date, lost replies, crashes and restarts.
- The scripts in test/ check that older data still opens, that ended seasons keep their tables in later versions, and that a club with 3,000 games stays quick.

The claims in the code say exactly what's proved, and there are more of them than this list gives.

## Reading the code
The server is in src/, the page is in site/, and what both need is in share/. [AGENTS.md](AGENTS.md) says what to keep in mind when you change them.

- share/scoring.stet scores one game, and src/tallies.stet adds up a season.
- src/state.stet and src/game.stet have what's saved, and src/rules.stet has the rules for changing it.
- src/access.stet and src/permissions.stet say who may see and do what. src/routes.stet lists the files that the page calls.
- Most claims are on the functions that they describe. Those about mutations are in src/promises.stet, and the one about outsiders is in src/privacy.stet.
- The screens start from site/src/app.stet.

The page uses Stet's own look and parts, with two exceptions. It leaves out MultiSelect, because tapping names in finishing order is quicker on a phone than typing them. It leaves out tooltips, because a phone can't hover. The chart is drawn by hand, since Stet has no part for one.

## Putting it online
Stet's pages are experimental. The app is meant for friends. On a public server, anyone can create an account, and nothing limits how much it saves. So one account can fill the server's memory, and then no club can save a game.

Take a backup before an upgrade. A release from before there were fixes or guests won't start on data that has any, and one from before objections and results could be marked won't on data that has such marks. If someone's device has an unsent finishing order from before orders were kept whole, its form says that it couldn't be put back.

For a hosting service, run `stet release --verify --target x86_64-linux-gnu` and then `stet deploy docker`, which adds a Dockerfile and out/backup. Ship everything in out/, and give it these settings. `stet doc DEPLOY BACKUPS` has the rest.
- HOST=0.0.0.0 serves other machines, and PORT is 8080 by default. HOSTS lists the names that people call it by, separated by commas, such as notes.example.com or a router's nas.lan or nas.fritz.box. The server refuses any other, apart from an address or a local name such as localhost.
- STET_BEHIND_PROXY=https says that a proxy in front of it handles TLS. With no proxy, as on a local network, set it to `none`. Passwords and cookies then travel unencrypted.
- DATA is the folder that it saves in, which has to be on a disk that lasts. After the first start, set DATA_THERE=1, so that it won't start empty if that disk is missing. Back it up with `out/backup --from FOLDER --to NEW_FOLDER`, and never with cp.
- SMTP is the mail relay's HOST:PORT, and SMTP_LOGIN is user:password@HOST if it needs a login. MAIL_FROM is the sender's address, and SITE_URL is where a mail's links lead. Without these the server starts, but nobody can create an account. To try it with no relay, set SMTP=log, which prints the mail.
