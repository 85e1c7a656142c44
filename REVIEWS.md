# Reviews

## 2027-01-08, at 360b219

I found one small bug, in the first screen's list. I found none in the rules of play or in who is sent what.

### Bug: a game that one resigned from is in the wrong place in "Recent stays", or missing

NOTES.md says "The first screen shows a player's last 20 finished games", and that screen counts a resignation as finishing. I saw both of these in scenes.

- **A game that was just resigned is missing.** Ann, Bo and Cy start "Slow game", at a day a turn. While it waits for Bo or Cy, Ann finishes 20 quick games, five minutes apart. Five minutes later she resigns from "Slow game", out of turn.
  - Right: it's first in "Recent stays", since it's the last that she finished, and she may still watch it.
  - Seen: it's nowhere on her first screen, which lists just the 20 quick games. It appears once a rival plays.
- **A game that was resigned long ago pushes out a later one.** Ann resigns from a game with Bo and Cy. Two days later she finishes 20 quick games. Then Bo or Cy plays a turn in the old game, which doesn't end it.
  - Right: her list is unchanged, since she has finished nothing more.
  - Seen: the old game is first, and the earliest of her last 20 is gone.

No game is lost, but the page has no other link to one that has left the list.

### For the owner to decide

README.md or NOTES.md names each of these, and each could hurt a player.

- **A robot's moves can give away an unused lucky number.** I played 45 games against one robot, and worked back from just the rooms that it checked into. After three of its turns, a median of 413 sets of numbers were left, where its notebook allowed 3,276. In 6 games an unused number was certain before the end, though the notebook didn't show that. It takes a program to do this. Should robots vary their choices?
- **An outage uses up a turn.** After the server was down for three minutes in a two-minute game, the rival was offered "Skip" though the player had had no chance to play. Should the clock start again with the server?
- **A second account gets round a removal.** Bo was removed, and took a seat again with another address and the same name. The host sees only the name.
- **A player who is losing a two-player game can deny the win** by resigning. It then reads "Nobody wins".
- **Any admin can lock out the others.** A newly made admin disabled the first one, who was signed out at once.

### What I tried

- 200 random games of two to six players on the built server, with resignations, shared wins and a full ground floor. After each step, every player's guests, winners, notebooks and near misses matched a model in Python. That included sending one turn four times at once, and ten kills and restarts.
- 519 cards' risks in Chromium, at tables of six, against a count of every possible deal. All matched.
- A 1,000-turn game, with a restart and a preview near its end, which took about 0.1 s each. 45 games against robots at once, with a kill partway through.
- Races to join, deal, resign, ask for a rematch, and come back while being removed. A visitor, a stranger with the code and an admin got no game. A repeated call opened one hotel.
- On the page: double clicks, a lost reply, a hidden tab, Back from a larger rematch with a notebook open, and a rival resigning while one's own "Resign?" is open.
- Odd hotel names, rooms and turn numbers, and joining with an address that was already invited. A second server on the same folder, and a journal that was cut short, were both refused with a clear message.

One blemish: after a checkout from room 30, the game's page is 363 pixels wide on a 360-pixel phone, so it scrolls sideways a little.

## 2027-01-08, second review, at da72076

I looked where the first review didn't: people's names, accounts and mail, upgrades, and a shared browser. I found three small bugs, and none that loses data, changes a game or gives away a number. The first review's bug is still open.

### Bug: a player's name can turn the sentences on everyone else's screen backwards

Create an account in the page's form with the name "Mal" followed by U+202E, the invisible right-to-left override. It's accepted, and looks like plain "Mal" in the scores. Mal plays Ann, and wins by checking out of 26 and 37. I saw this in Chromium. It shows only in a picture, since the page's text is in the right order.

| Where | Right | Seen |
|-|-|-|
| Ann's headline | Mal wins | Malsniw |
| Her result | Mal checked out of 26 and 37 | Mal73 dna 62 fo tuo dekcehc |
| Her "Latest turns" | Mal played Double and took room 1. | Mal.1 moor koot dna elbuoD deyalp |
| An admin's People screen | Mal (mal@example.com) | Mal(moc.elpmaxe@lam) |

Each of Mal's checkout lines is reversed too, so room 37 reads as 73. One player shouldn't be able to garble what the others are told, or the address that staff go by. Nobody can rename Mal afterwards. Ordinary Hebrew names read properly.

### Bug: a game that one resigned from days ago can count toward today's 300 hotels

This is another effect of what the first review saw in "Recent stays". In a scene, Ann resigns from a game with Bo and Cy. Two days later she finishes 299 quick games. Then Bo or Cy skips the other in the old game, which goes on. Ann opens a hotel.

- Right: it opens, as it does without the skip. NOTES.md counts only her unfinished hotels and those that she "finished in the last 24 hours", which come to 299.
- Seen: "You've been in 300 hotels in a day. Come back tomorrow."

### Bug: Back throws an error on "How to play" at an odd address

Open `/rules?hotel=..` or `/rules?hotel=..%2Faccount`, and press Back. It takes an address that was made by hand.

- Right: it leaves the rules, as it does with `?hotel=` or `?hotel=%2F%2Fevil.example`.
- Seen: the page throws an uncaught error, stays where it is, and says "Something went wrong."

### For the owner to decide

- **A rematch is stuck if its host goes away.** Cy asked for a rematch first, and was then disabled. Ann and Bo were seated in Cy's lobby, and could neither deal nor close it. Leaving and asking again led back there. They can still open a new hotel and send its code round. Should someone else be able to take over?
- **An invitation that has expired keeps its address from joining,** though anyone else may join. After eight days the link was refused, "Create an account" said to ask to be invited again, and "Forgot your password?" sent nothing. Should an expired invitation give way?
- **A player may be called "You".** Their rival then reads "You played Double" for both players' turns, and on losing, "You wins" and "You checked out of 29 and 47". Should that name be refused?

### What I tried

- An upgrade from the build at a5a1af3, before removals and notebooks, after a kill, with 13 games, a lobby and an open tab. All that players had been sent was unchanged, near misses appeared, and play and robots went on. Going back to the old build was refused with a clear message.
- Joining, playing and resetting a password in Chromium over plain HTTP at nas.lan, as README.md describes, with a stand-in mail relay. Twenty refused addresses and a stalled one didn't hold up a good one. A queued code survived a kill, and so did a mailed one.
- Signing out in one tab with a game open in another, and then signing in as the rival, and Back after signing out. No hand was left on show. Being disabled and enabled in the middle of a game, and ringing the bell during a 40-second outage.
- Two admins demoting each other at once, 200 times, which always left one. ADMIN_EMAIL set to a disabled admin, a member and a new address. A call from another site, and one caller's idempotency key used by another.
- Real double clicks on Remove, "Let back in", "Add a robot" and the People screen's buttons. Each acted once, and not on the row that moved under the pointer.
- A turn by keyboard, a game at five widths from 320 to 961 pixels, odd addresses, and 300 Doubles in the practice hotel. Names with markup, a line break, a NUL or 5,000 accents: the last was refused and the rest accepted.
- 1,000 whole games, four at a time, in 27 s. The server used 38 MB, and restarted after a kill in 0.2 s.

Not tried: out/backup and the Dockerfile, since `stet deploy docker` needs one of Stet's extra tools, which wasn't installed. `stet release --verify` passed, but left out its verifying for the same reason.
