# Always Another Room

Always Another Room is a number game that two to six players play in their browsers, either together or over several days. Robots can fill the empty seats.

It's set in a hotel whose rooms never end, and each player has three secret lucky numbers. On your turn you play a card that moves every guest, your rivals' too, and then you check a new guest into an empty room below ten. A guest who reaches one of their owner's lucky numbers checks out, and two checkouts win.

## Play a first game

You need Stet, and Node 22.15 or later.

1. Start the server from this folder. It keeps its accounts and games in data/.

       stet run --watch

2. When it prints `Open http://127.0.0.1:8081`, open that address.
3. Press **Create an account**. Enter `ann@example.com`, `Ann` and `a-long-password`, and press **Join**.
4. The server prints its mail in place of sending it, as below. Copy your own code into **Code**, and press **Join** again.

       mail: not sent, to "ann@example.com": "Your code to join"
       mail:   7gzk-zvnf-x5jj

5. Press **Open the doors**, then **Add a robot**, and then **Deal the lucky numbers**. The gold windows are your lucky rooms.
6. Wait for the page to read "Your turn". If Cantor, the robot, goes first, that takes three seconds.
7. Press one of your three cards, and the hotel shows where it would move everyone. Press a **+** on the ground floor to choose your new guest's room, and then press **Ring the bell**.

"Latest turns" now has a line such as "You played Odd rooms and took room 1.", and Cantor plays next. **How to play** lets you try all nine cards.

To play with friends, send them the hotel's link or its code before you deal. They can only reach a server that you've [put online](#putting-it-online).

## What helps you choose a card

- Choose a player in the scores to see their *notebook* on the hotel. It marks the rooms that they've used, those that are ruled out, and those that could still be lucky for them.
- Each card in your hand shows its *risk*, which is the chance that it checks a rival out, and the chance that a rival wins. Robots weigh the same chances.
- When a card leaves a guest of yours next door to one of your unused lucky numbers, "Latest turns" tells you of the *near miss*. Nobody else is told, since that would give the number away.

NOTES.md has the finer rules.

## What's proved

A proof covers every game that could be played, where a test covers only those that it tries. The proofs are about the server, and the rules that it shares with the page. What the page shows is only tested. This command checks both:

    stet prove --thorough && stet test --thorough --scripts

Below, a player's *hand* is their lucky numbers and their deck, and a *hotel's view* is what the server sends to someone who opens that hotel.

**The rules of play** (share/, src/game.stet)
- No two guests ever share a room, however large the numbers become.
- A turn sends every guest just where its card says, loses none, and adds only the new guest. That guest can have any room below ten that the card leaves empty, and no other.
- A turn checks out just the guests who land on an unused lucky number of their owner's, unless that player has resigned. The winners are just those with two checkouts or more.
- When a turn ends, play passes to the next player round the table who hasn't resigned.
- A game ends just when someone wins, 1,000 turns have gone by, or a resignation leaves one player or only robots.

**A turn on the server** (src/turns.stet)
- It's accepted just when the game is on, it's that player's turn, their page is showing that turn, they hold the card, and the room is legal.
- It saves what the rules of play give for each seat's own lucky numbers, restarts the clock, records the move and its checkouts, and puts the card at the bottom of the deck. It saves nothing else.
- A robot chooses a card that it holds, and a legal room.

**The saved rules,** which hold for every change, even by code that's added later (src/saved_rules/)
- Every person's name that's newly saved has passed the check for "You". Which spellings that check catches is only tested.
- Only the host closes a hotel, adds or removes someone else, or deals. Anyone else can only take the next free seat for themselves, or give up their own. A hotel is dealt once, and its game begins empty, with a hand for each player.
- A person whom the host removes is kept out of that hotel, and nobody else is. Nobody who is kept out gets a seat there as a person, by any way in. A new hotel keeps nobody out.
- Only the host keeps someone out or lets them back in, and only before the deal. Letting someone back in changes no seat.
- A game changes only by a legal turn with a held card, a skip or a resignation, and its logbook gains just that entry.
- No user can play another's turn or a robot's, or resign for someone else. Only a rival who is still playing can skip a turn, and only once its full time has run out.
- A game is dated for each player at the moment that they resign, or else at the moment that it ends, and that date never changes.
- A deck changes only by its owner's turn. Lucky numbers, logbook entries and finished games never change.

**Removal** (src/lobby.stet, src/hotel_view.stet)
- "Let back in" lets in just the person that it's asked to.
- A hotel's view tells each person whether they're kept out. Only the host is sent the list of everyone who is, and only until the deal.

**Notebooks and risks** (src/notebooks.stet, src/notebook_spec.stet, share/risks.stet)
- Given the whole logbook of any game that was played by the rules, each player's unused lucky numbers are possible in their notebook.
- With such notebooks, a card whose risk is "Safe" checks out no rival's guest.
- A risk is "Safe" just when no rival's guest would land on a room that's possible for that rival.
- A chance is rounded to the nearest percent, with halves up, but is 100% only for a certainty.
- Every player is sent the notebooks that the saved game and its logbook give, whatever any hand holds. Nobody else's view of the hotel has them.

**Near misses** (src/near_misses.stet, src/near_miss_spec.stet)
- Given the whole logbook of any game that was played by the rules, a player's near misses are just those that happened. Each is listed once, with its turn, its room and just the unused numbers next door, in order of turn and then of room.
- A player is sent the near misses that the saved logbook and their own numbers give, whatever anyone else holds.
- They're worked out only for a hotel's view, and never for a turn or a robot's choice.

**Secrets** (src/secrecy.stet)
- Apart from the saved rules, only three pieces of code can look inside a saved hand: a hotel's view, a robot's choice and a turn. Only the job that plays for the robots can ask for a robot's choice.
- A deal gives each seat the hand that was drawn for it.
- Changing someone else's hand, and nothing more, makes no difference to a person's view of a hotel, to a robot's choice, or to whether and why a turn is refused.
- All that a turn saves of a hand, outside that hand, is the card that was played and who checked out. A deal saves nothing of a hand anywhere else.
- A hotel's view has its game just for its players. They're sent its guests, checkouts, turn and winners as saved, with their own numbers and cards.

### Where the proofs stop

- They take the word of Stet's store and libraries, and of its sign-in for who is calling.
- They say nothing of a call that panics, which saves nothing, or of how long a call takes.
- They cover each change that this build makes, and not rows that were saved in some other way.
- The saved rules can't tell the robots' job from a visitor, since neither is signed in. What stops a visitor playing for a robot is the claims in src/main.stet, which list the code that may take a turn or read a hand.
- Any code could test a guess at a whole hand by comparing it with the saved one, since no claim can forbid `==`. Only the saved rules make that comparison today.
- Only playing a turn and viewing a hotel are proved to be accepted when they should be. Any other request could be wrongly refused without breaking a proof.
- The proofs about notebooks, "Safe" cards and near misses assume that they're given the game's whole, true logbook. Each entry is proved true as it's saved, but it's only tested that the entries that are read back make up the whole game.
- They don't stop a rival working out a number from the play. Everyone sees which rooms a player's guests land in without checking out. And a robot follows a fixed rule, so its moves can give one of its numbers away for certain.

## What's checked as it runs

- A hand has three different lucky numbers from 21 to 50, a hotel has six seats at most, and a request's room is from 1 to 9.
- A notebook has at least as many possible rooms as its player has unused numbers, and a risk is never worked out for a rival who has won.
- Only staff can set someone else's name.
- Nobody is seated in more than 300 hotels a day.
- The saved rules are also checked before each change is saved.

## What's only tested

Tests check each of these, but no proof does.

- A valid deal, join, removal, "Let back in", skip, resignation or rematch is accepted, and robots play when they're due.
- Any lucky number or first card can be dealt, and any seat can go first.
- Players who ask for a rematch end up in one hotel, and nobody is in more than 20 unfinished hotels.
- The host keeps a seat, and gives nobody two.
- Remove unseats the player that it's asked to. They're refused in the right words, the host's list has their name, and no other route tells anyone else who was removed.
- A notebook rules out all that it should, and a chance that isn't zero has the right size. Each is compared with a plain model.
- A robot prefers the card that it should. The page works out each card's risk from the right guests and rivals, and from nothing secret.
- The page puts each near miss under its own turn, words it rightly, and counts it in just its owner's score.
- "Recent stays" and the day's limit go by the date when a game finished, and older resignations keep their dates.
- A player is sent the right list of hotels, the right time left and the right logbook entries.
- Over a whole game and its routes, a rival can't tell what a player was dealt, and someone without a seat can't follow it.
- No request panics, and games come through races, lost replies, crashes and restarts.
- No name turns the text around it. Names and screens are checked against a small model of Unicode's rules for direction, and one sentence is measured in Chromium.
- A store that an earlier build saved still opens and plays.
- Accounts work, and so does everything on the page.

test/longest_game.py also plays 1,000 turns on the built server, and compares each room, notebook and near miss with Python's own.

## Known limits

- The name "You" is refused, since the page calls its reader that, but an account that already has the name keeps it and goes on working. Look-alikes aren't caught, such as "Y0u", or "You" with a Cyrillic letter or an invisible character in it.
- A host's removal goes by the person's account, so a second account gets round it.
- Nobody takes over a rematch from its host. If the host goes away, the others can open a new hotel.
- An invitation that has expired holds its address, so nobody can join with that until staff send it again or withdraw it.
- A resignation that was saved before such times were recorded keeps the date that it had at the upgrade. That's when its game's latest turn began, or when the game ended if it was over, and it doesn't move again.

## Where things are

- share/ has the cards, the rooms and the risks, which the server and the page both use. share/names.stet says how a name is shown.
- src/ is the server. game.stet has the rules of play, state.stet says what's saved, saved_rules/ says how that may change, and access.stet says who may do what.
- src/notebooks.stet and src/near_misses.stet work those out from the logbook each time, so they cover games of any age. Both follow guests with src/tracker.stet.
- site/src/ is the page, which starts in app.stet. wording.stet has the words for how a game stands.
- The tests are the .tests files and the scripts in test/. AGENTS.md lists the helpers that they share, which are in src/helpers/.

The page uses Stet's look, icons, avatars, dialogs, toasts and tooltips. It leaves out extra/data_table, since the players, the scores and the logbook are short lists whose order is fixed, and extra/zoomable, since the whole hotel fits a phone.

## Putting it online
Stet's pages are experimental, and `stet doc KNOWN.pages` lists their known bugs.

For a hosting service, run `stet release --verify --target x86_64-linux-gnu` and then `stet deploy docker`, which adds a Dockerfile and out/backup. Ship everything in out/, and give it these settings. `stet doc DEPLOY BACKUPS` has the rest.
- HOST=0.0.0.0 serves other machines, and PORT is 8080 by default. HOSTS lists the names that people call it by, separated by commas, such as hotel.example.com or a router's nas.lan or nas.fritz.box. The server refuses any other, apart from an address or a local name such as localhost.
- STET_BEHIND_PROXY=https says that a proxy in front of it handles TLS. With no proxy, as on a local network, set it to `none`. Passwords and cookies then travel unencrypted.
- DATA is the folder that it saves in, which has to be on a disk that lasts. After the first start, set DATA_THERE=1, so that it won't start empty if that disk is missing. Back it up with `out/backup --from FOLDER --to NEW_FOLDER`, and never with cp.
- ADMIN_EMAIL and ADMIN_PASSWORD add an admin. Use an address that's yours, since its mail can reset the password. If no admin can sign in, a new address adds another.
- SMTP is the mail relay's HOST:PORT, and SMTP_LOGIN is user:password@HOST if it needs a login. MAIL_FROM is the sender's address, and SITE_URL is where a mail's links lead. A built server starts without these, but nobody can join until it has a relay, or SMTP=log to print its mail.

Staff can invite members and disable them, under People on their account's page. Admins also give roles, and can demote or disable each other.

Take a backup before you upgrade from a build that didn't record the times of resignations, since that build won't start on the data afterwards.
