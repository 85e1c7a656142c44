# Always Another Room

A number game for two to six players in an endless hotel. Each has three secret lucky numbers. On your turn you play a card that moves every guest, and then check a new guest into an empty room below ten. A guest who reaches their owner's lucky number checks out, and two checkouts win. Friends join by a link or a code, robots can fill empty seats, and a game can be played together or over several days. The page at /rules has the cards to try, and NOTES.md has the finer rules.

    stet run --watch    # serves it at http://127.0.0.1:8081, and needs Node 22.15 or later
    stet prove --thorough && stet test --thorough --scripts

Create an account with the code that `stet run` prints in place of mailing it, and open a hotel. A built server starts with no settings, but nobody can join until it has a mail relay (below) or SMTP=log.

## What's proved

- No two guests ever share a room, however large the numbers become.
- A turn sends every guest just where its card says, loses none, and adds only the new guest. It takes any room below ten that the card leaves empty, and no other.
- A turn checks out just the guests who land on an unused lucky number of their owner's, unless that player has resigned. The winners are just those with two checkouts or more, and a win ends the game.
- Only the host deals, and only once. Nobody can move the guests on another person's turn. Lucky numbers, logbook entries and finished games never change. These hold for every mutation and job.
- Only one query can read a hand, and its answer is the same whatever the other players hold.

The proofs take the word of Stet's store and libraries.

## What's only tested

- That the server gives a turn the right card and lucky numbers, and saves its result and nothing secret.
- The order of play, the shuffle, joining, the clock, resigning, rematches and the robots, and that nobody plays in a robot's place.
- That someone without a seat can't follow a game.
- Races, lost replies, crashes and restarts.
- Everything on the page.

test/longest_game.py also plays 1,000 turns on the built server, and compares each room with Python's own integers.

## Where things are

- share/ has the cards and the rooms, which the server and the page both use.
- src/game.stet has the rules of play, src/state.stet what's saved, and src/access.stet who may do what.
- site/src/ is the page, which starts in app.stet.

The page uses Stet's look, icons, avatars, dialogs, toasts and tooltips. It leaves out extra/data_table, since the scores and the logbook are short lists whose order is fixed, and extra/zoomable, since the whole hotel fits a phone.

Staff can invite members and disable them. Admins also give roles, and can demote or disable each other.

## Putting it online
Stet's pages are experimental, and `stet doc KNOWN.pages` lists their known bugs.

For a hosting service, run `stet release --verify --target x86_64-linux-gnu` and then `stet deploy docker`, which adds a Dockerfile and out/backup. Ship everything in out/, and give it these settings. `stet doc DEPLOY BACKUPS` has the rest.
- HOST=0.0.0.0 serves other machines, and PORT is 8080 by default. HOSTS lists the names that people call it by, separated by commas, such as notes.example.com or a router's nas.lan or nas.fritz.box. The server refuses any other, apart from an address or a local name such as localhost.
- STET_BEHIND_PROXY=https says that a proxy in front of it handles TLS. With no proxy, as on a local network, set it to `none`. Passwords and cookies then travel unencrypted.
- DATA is the folder that it saves in, which has to be on a disk that lasts. After the first start, set DATA_THERE=1, so that it won't start empty if that disk is missing. Back it up with `out/backup --from FOLDER --to NEW_FOLDER`, and never with cp.
- ADMIN_EMAIL and ADMIN_PASSWORD add an admin. Use an address that's yours, since its mail can reset the password. If no admin can sign in, a new address adds another.
- SMTP is the mail relay's HOST:PORT, and SMTP_LOGIN is user:password@HOST if it needs a login. MAIL_FROM is the sender's address, and SITE_URL is where a mail's links lead.
