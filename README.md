# Always Another Room

A number game for two to six players in an endless hotel. Each has three secret lucky numbers. On your turn you play a card that moves every guest, and then check a new guest into an empty room below ten. A guest who reaches their owner's lucky number checks out, and two checkouts win. Friends join by a link or a code, robots can fill empty seats, and a game can be played together or over several days. The page at /rules has the cards to try, and NOTES.md has the finer rules.

Choose a player in the scores to see their notebook on the hotel: which rooms they've used, which are ruled out, and which could still be lucky for them. Each card in your hand shows the chance that it checks a rival out, and that a rival wins. Robots weigh the same chances. Notebooks are worked out from the logbook each time, so they cover games that were saved before they were added.

When a card leaves a guest of yours next door to one of your unused lucky numbers, "Latest turns" tells you of the near miss, and your score counts it. Nobody else is told, since that would give the number away. Near misses are worked out from the logbook too.

For a player who resigns, a game is finished at that moment, both in "Recent stays" and for the limit of 300 hotels a day. A resignation that was saved before such times were recorded keeps the date that it had at the upgrade: when that game's latest turn began, or when the game ended if it was over. That date doesn't move again.

Nobody can create an account or be invited as "You", in any capitals or with spaces around it, since the page calls its reader that. This has two limits. An account that already has the name keeps it, and goes on working. And look-alikes aren't caught, such as "Y0u", or "You" with a Cyrillic letter or an invisible character in it.

Someone whom the host removes stays out of that hotel, unless the host lets them back in before the deal. That goes by their account, so a second account gets round it.

Whoever first asks for a rematch hosts it, and nobody takes it over from them. If they go away, the others can open a new hotel.

    stet run --watch    # serves it at http://127.0.0.1:8081, and needs Node 22.15 or later
    stet prove --thorough && stet test --thorough --scripts

Create an account with the code that `stet run` prints in place of mailing it, and open a hotel. A built server starts with no settings, but nobody can join until it has a mail relay (below) or SMTP=log.

## What's proved

The proofs are about the server, and the rules that it shares with the page. What the page shows is only tested. Below, a player's *hand* is their lucky numbers and their deck, and a *hotel's view* is what the server sends to someone who opens that hotel.

**The rules of play** (share/, src/game.stet)
- No two guests ever share a room, however large the numbers become.
- A turn sends every guest just where its card says, loses none, and adds only the new guest. That guest can have any room below ten that the card leaves empty, and no other.
- A turn checks out just the guests who land on an unused lucky number of their owner's, unless that player has resigned. The winners are just those with two checkouts or more.
- When a turn ends, play passes to the next player round the table who hasn't resigned.
- A game ends just when someone wins, 1,000 turns have gone by, or a resignation leaves one player or only robots.

**A turn on the server** (src/turns.stet)
- It's accepted just when the game is on, it's that player's turn, their page is showing that turn, they hold the card, and the room is legal.
- It saves what the rules of play give for each seat's own lucky numbers, restarts the clock, records the move and its checkouts, and puts the card at the bottom of the deck. It saves nothing else.
- A robot chooses a card that it holds, and a legal room.

**The saved rules,** which hold for every change, even by code that's added later (src/saved_rules/)
- Every person's name that's newly saved has passed the check for "You". Which spellings that check catches is only tested.
- Only the host closes a hotel, adds or removes someone else, or deals. Anyone else can only take the next free seat for themselves, or give up their own. A hotel is dealt once, and its game begins empty, with a hand for each player.
- A person whom the host removes is kept out of that hotel, and nobody else is. Nobody who is kept out gets a seat there as a person, by any way in. A new hotel keeps nobody out.
- Only the host keeps someone out or lets them back in, and only before the deal. Letting someone back in changes no seat.
- A game changes only by a legal turn with a held card, a skip or a resignation, and its logbook gains just that entry.
- No user can play another's turn or a robot's, or resign for someone else. Only a rival who is still playing can skip a turn, and only once its full time has run out.
- A game is dated for each player at the moment that they resign, or else at the moment that it ends, and that date never changes.
- A deck changes only by its owner's turn. Lucky numbers, logbook entries and finished games never change.

**Removal** (src/lobby.stet, src/hotel_view.stet)
- "Let back in" lets in just the person that it's asked to.
- A hotel's view tells each person whether they're kept out. Only the host is sent the list of everyone who is, and only until the deal.

**Notebooks and risks** (src/notebooks.stet, src/notebook_spec.stet, share/risks.stet)
- Given the whole logbook of any game that was played by the rules, each player's unused lucky numbers are possible in their notebook.
- With such notebooks, a card whose risk is "Safe" checks out no rival's guest.
- A risk is "Safe" just when no rival's guest would land on a room that's possible for that rival.
- A chance is rounded to the nearest percent, with halves up, but is 100% only for a certainty.
- Every player is sent the notebooks that the saved game and its logbook give, whatever any hand holds. Nobody else's view of the hotel has them.

**Near misses** (src/near_misses.stet, src/near_miss_spec.stet)
- Given the whole logbook of any game that was played by the rules, a player's near misses are just those that happened. Each is listed once, with its turn, its room and just the unused numbers next door, in order of turn and then of room.
- A player is sent the near misses that the saved logbook and their own numbers give, whatever anyone else holds.
- They're worked out only for a hotel's view, and never for a turn or a robot's choice.

**Secrets** (src/secrecy.stet)
- Apart from the saved rules, only three pieces of code can look inside a saved hand: a hotel's view, a robot's choice and a turn. Only the job that plays for the robots can ask for a robot's choice.
- A deal gives each seat the hand that was drawn for it.
- Changing someone else's hand, and nothing more, makes no difference to a person's view of a hotel, to a robot's choice, or to whether and why a turn is refused.
- All that a turn saves of a hand, outside that hand, is the card that was played and who checked out. A deal saves nothing of a hand anywhere else.
- A hotel's view has its game just for its players. They're sent its guests, checkouts, turn and winners as saved, with their own numbers and cards.

### Where the proofs stop

- They take the word of Stet's store and libraries, and of its sign-in for who is calling.
- They say nothing of a call that panics, which saves nothing, or of how long a call takes.
- They cover each change that this build makes, and not rows that were saved in some other way.
- The saved rules can't tell the robots' job from a visitor, since neither is signed in. What stops a visitor playing for a robot is the claims in src/main.stet, which list the code that may take a turn or read a hand.
- Any code could test a guess at a whole hand by comparing it with the saved one, since no claim can forbid `==`. Only the saved rules make that comparison today.
- Only playing a turn and viewing a hotel are proved to be accepted when they should be. Any other request could be wrongly refused without breaking a proof.
- The proofs about notebooks, "Safe" cards and near misses assume that they're given the game's whole, true logbook. Each entry is proved true as it's saved, but it's only tested that the entries that are read back make up the whole game.
- They don't stop a rival working out a number from the play. Everyone sees which rooms a player's guests land in without checking out. And a robot follows a fixed rule, so its moves can give one of its numbers away for certain.

## What's checked as it runs

- A hand has three different lucky numbers from 21 to 50, a hotel has six seats at most, and a request's room is from 1 to 9.
- A notebook has at least as many possible rooms as its player has unused numbers, and a risk is never worked out for a rival who has won.
- Only staff can set someone else's name.
- Nobody is seated in more than 300 hotels a day.
- The saved rules are also checked before each change is saved.

## What's only tested

- That a valid deal, join, removal, "Let back in", skip, resignation or rematch is accepted, and that robots play when they're due.
- The shuffle, the draw for who goes first, rematches and the limit of 20 hotels.
- That the host keeps a seat, and gives nobody two.
- That Remove unseats the player that it's asked to, the words that refuse them, the names in the host's list, and that no other route tells anyone else who was removed.
- That a notebook rules out all that it should, and the size of a chance that isn't zero. Each is compared with a plain model.
- Which card a robot prefers, and that the page works out each card's risk from the right guests and rivals, and from nothing secret.
- That the page puts each near miss under its own turn, words it rightly, and counts it in just its owner's score.
- That "Recent stays" and the day's limit go by the date when a game finished, and the dates that older resignations are given.
- The list of one's hotels, the time that a player is told they have left, and which logbook entries are sent.
- That over a whole game and its routes, a rival can't tell what a player was dealt, and that someone without a seat can't follow it.
- That no request panics. Races, lost replies, crashes and restarts.
- That no name turns the text around it. Names and screens are checked against a small model of Unicode's rules for direction, and one sentence is measured in Chromium.
- That a store which an earlier build saved still opens and plays.
- Accounts, and everything on the page.

test/longest_game.py also plays 1,000 turns on the built server, and compares each room, notebook and near miss with Python's own.

## Where things are

- share/ has the cards, the rooms and the risks, which the server and the page both use. share/names.stet says how a name is shown.
- src/game.stet has the rules of play, src/state.stet what's saved, src/saved_rules/ how that may change, and src/access.stet who may do what. src/notebooks.stet works out the notebooks, and src/near_misses.stet the near misses. Both follow guests with src/tracker.stet.
- site/src/ is the page, which starts in app.stet.

The page uses Stet's look, icons, avatars, dialogs, toasts and tooltips. It leaves out extra/data_table, since the players, the scores and the logbook are short lists whose order is fixed, and extra/zoomable, since the whole hotel fits a phone.

Staff can invite members and disable them. Admins also give roles, and can demote or disable each other. An invitation that has expired holds its address, so nobody can join with that until staff send it again or withdraw it.

## Putting it online
Stet's pages are experimental, and `stet doc KNOWN.pages` lists their known bugs.

For a hosting service, run `stet release --verify --target x86_64-linux-gnu` and then `stet deploy docker`, which adds a Dockerfile and out/backup. Ship everything in out/, and give it these settings. `stet doc DEPLOY BACKUPS` has the rest.
- HOST=0.0.0.0 serves other machines, and PORT is 8080 by default. HOSTS lists the names that people call it by, separated by commas, such as notes.example.com or a router's nas.lan or nas.fritz.box. The server refuses any other, apart from an address or a local name such as localhost.
- STET_BEHIND_PROXY=https says that a proxy in front of it handles TLS. With no proxy, as on a local network, set it to `none`. Passwords and cookies then travel unencrypted.
- DATA is the folder that it saves in, which has to be on a disk that lasts. After the first start, set DATA_THERE=1, so that it won't start empty if that disk is missing. Back it up with `out/backup --from FOLDER --to NEW_FOLDER`, and never with cp.
- ADMIN_EMAIL and ADMIN_PASSWORD add an admin. Use an address that's yours, since its mail can reset the password. If no admin can sign in, a new address adds another.
- SMTP is the mail relay's HOST:PORT, and SMTP_LOGIN is user:password@HOST if it needs a login. MAIL_FROM is the sender's address, and SITE_URL is where a mail's links lead.

Take a backup before you upgrade from a build that didn't record the times of resignations, since that build won't start on the data afterwards.
