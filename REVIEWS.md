# Reviews

## 2027-01-08, at 360b219

I found one small bug, in the first screen's list. I found none in the rules of play or in who is sent what.

### Bug: a game that one resigned from is in the wrong place in "Recent stays", or missing

NOTES.md says "The first screen shows a player's last 20 finished games", and that screen counts a resignation as finishing. I saw both of these in scenes.

- **A game that was just resigned is missing.** Ann, Bo and Cy start "Slow game", at a day a turn. While it waits for Bo or Cy, Ann finishes 20 quick games, five minutes apart. Five minutes later she resigns from "Slow game", out of turn.
  - Right: it's first in "Recent stays", since it's the last that she finished, and she may still watch it.
  - Seen: it's nowhere on her first screen, which lists just the 20 quick games. It appears once a rival plays.
- **A game that was resigned long ago pushes out a later one.** Ann resigns from a game with Bo and Cy. Two days later she finishes 20 quick games. Then Bo or Cy plays a turn in the old game, which doesn't end it.
  - Right: her list is unchanged, since she has finished nothing more.
  - Seen: the old game is first, and the earliest of her last 20 is gone.

No game is lost, but the page has no other link to one that has left the list.

### For the owner to decide

README.md or NOTES.md names each of these, and each could hurt a player.

- **A robot's moves can give away an unused lucky number.** I played 45 games against one robot, and worked back from just the rooms that it checked into. After three of its turns, a median of 413 sets of numbers were left, where its notebook allowed 3,276. In 6 games an unused number was certain before the end, though the notebook didn't show that. It takes a program to do this. Should robots vary their choices?
- **An outage uses up a turn.** After the server was down for three minutes in a two-minute game, the rival was offered "Skip" though the player had had no chance to play. Should the clock start again with the server?
- **A second account gets round a removal.** Bo was removed, and took a seat again with another address and the same name. The host sees only the name.
- **A player who is losing a two-player game can deny the win** by resigning. It then reads "Nobody wins".
- **Any admin can lock out the others.** A newly made admin disabled the first one, who was signed out at once.

### What I tried

- 200 random games of two to six players on the built server, with resignations, shared wins and a full ground floor. After each step, every player's guests, winners, notebooks and near misses matched a model in Python. That included sending one turn four times at once, and ten kills and restarts.
- 519 cards' risks in Chromium, at tables of six, against a count of every possible deal. All matched.
- A 1,000-turn game, with a restart and a preview near its end, which took about 0.1 s each. 45 games against robots at once, with a kill partway through.
- Races to join, deal, resign, ask for a rematch, and come back while being removed. A visitor, a stranger with the code and an admin got no game. A repeated call opened one hotel.
- On the page: double clicks, a lost reply, a hidden tab, Back from a larger rematch with a notebook open, and a rival resigning while one's own "Resign?" is open.
- Odd hotel names, rooms and turn numbers, and joining with an address that was already invited. A second server on the same folder, and a journal that was cut short, were both refused with a clear message.

One blemish: after a checkout from room 30, the game's page is 363 pixels wide on a 360-pixel phone, so it scrolls sideways a little.
