# Notes

## Open questions about the spec

None.

## Rules that must always hold

### Who may see and do what

- A **visitor** may read how to play, create an account and sign in.
- **Anyone who is signed in** may open a hotel, and is then its host. With a hotel's code they may see its name and who is in it, and take a seat until the deal, unless its host has removed them. They can't watch its game, and are sent no notebook.
- A **player** sees every guest, every turn, every checkout and every notebook in their hotel, and their own lucky numbers, cards and near misses. They may play on their own turn, skip a rival whose time has run out, and leave.
- The **host** is a player who may also add robots, remove players and let them back in before the deal, and deal. Until the deal they see whom they've removed, and nobody else is sent that list. Otherwise they see no more than any other player.
- **Staff and admins** look after accounts. They see no more of a hotel than anyone else.
- The **robots' job** has no account. It isn't to be given more power so that the saved rules can recognize it.

### Removal

- Nobody whom the host removed gets a seat in that hotel, by any way in, until the host lets them back in.
- Only the host keeps someone out or lets them back in, and only before the deal.

### The game

1. No two guests ever share a room, however large the numbers become.
2. A card moves every guest at once, by the same exact rule. Nothing else moves a guest, and no guest is lost.
3. A new guest checks into an empty room below ten.
4. Only the player whose turn it is can play, with a card that they hold, and nobody plays a turn twice.
5. Only the host deals, and only once. Everyone gets three different lucky numbers, which never change.
6. A guest checks out only from one of their owner's unused lucky numbers, and always does on reaching one, whoever played the card, unless their owner has resigned.
7. Nobody is told another player's lucky number until it has been used for a checkout.
8. Two checkouts win, and nothing else does. A game that's over never changes.
9. A game changes only by a turn, a skip or a resignation. The logbook records each of those and nothing else, and a record is never changed.
10. Players resign only for themselves, and for good. Only a rival who is still playing can skip a turn, once its time has run out.
11. A deck changes only by its owner's turn.

### Notebooks and risks

- A notebook never misleads. A player's unused lucky number is always possible for them, so a card that's marked "Safe" never checks out a rival's guest.
- Notebooks and risks come only from what every player has seen happen. They're the same whatever anyone's unused numbers are.

### Near misses

- A near miss that's told of really happened, on that turn, and is counted once.
- Only a guest's owner is told of its near miss, by a line or by a count, even once the game is over.
- Near misses change nothing about play: no checkout, winner, notebook, risk or robot's move depends on them.

### Finished games

- A game that's finished for me keeps its place among my finished games, whatever anyone does in it afterwards.
- Resigning out of turn doesn't restart anyone's clock.
- Everything that an earlier version saved still opens and plays.

### Names

- No name, a person's or a hotel's, changes how the text around it reads, on any screen or in the tab's title.
- Nobody is newly named "You", in any capitals or with any spaces around it, whether they create an account or are invited.

## Other rules

- Lucky numbers are from 21 to 50. Two players may be dealt the same one.
- Each player has their own shuffled deck of the nine cards, and holds three. A played card goes to the bottom.
- The first player is drawn by lot, and play goes round in the order that seats were taken.
- A checkout is automatic, on anyone's turn. A lucky number works once, and unused ones stay secret after the game.
- If a card leaves no empty room below ten, it's still played, and nobody checks in.
- Everyone who has two checkouts after the same card shares the win, even if one of them has three. That score reads "3 checkouts".
- A list of three or more rooms or winners reads "21, 23 and 22".
- A turn lasts two minutes or a day, as the host chose, by the server's clock, which runs through an outage. A late player can still play until a rival skips them. No mail says whose turn it is, but the tab's title does. A hidden tab checks every ten seconds, if its browser lets it.
- A player who resigns can still watch. Their guests go on moving.
- A game ends with no winner after 1,000 turns, or if only one player is left, or only robots. The last player left doesn't win.
- In a player's notebook, each room from 21 to 50 is **used** if they checked out of it, **ruled out** if it isn't used and a card left one of their guests there before any resignation of theirs, and otherwise **possible**. It covers the whole game. If that leaves only their real numbers, it's fair deduction.
- Every player sees the same notebooks, their own included, also after resigning or once the game is over. Choosing a player in the scores marks theirs on the hotel, and choosing them again clears it. During a preview, the marks are still those of the game as it stands.
- A card's risk is the chance that playing it now checks out at least one rival, and the chance that at least one wins, even in a shared win. It counts only rivals who haven't resigned. Every set of a rival's possible rooms is as likely to be their unused numbers, whatever anyone else has.
- A chance is rounded to the nearest whole percent, with halves up, but only a certainty reads 100%. A chance of zero is left out, and a card with neither reads "Safe". A risky card is played like any other.
- A preview is labeled with its card, and marks each rival's guest who would land on a room that's possible for that rival. A guest who goes above room 50, or comes back, has no trail. The tag of one who goes up says where from.
- A **near miss** is when anyone's card leaves a guest in the hotel, one room above or below a lucky number of their owner's that's still unused after that card's checkouts. Floors don't matter, so rooms 20 and 51 can count. A guest between two such numbers has one near miss, which names both. A skip or a resignation gives none, and a player has no more once they've resigned.
- In "Latest turns", a near miss has a quiet line under its turn, after any checkouts, lowest room first, and no pop-up. It reads "So close! Your cat landed in 30, next door to lucky room 31." It stays as it is if that number is used later, or its player resigns.
- A player's own score counts their near misses over the whole game, as in "1 of 2 checkouts, 4 near misses", and leaves out a count of zero. "Resigned" has no count.
- A robot plays after three seconds, and knows only what a person in its seat would. It picks the card that checks out most of its own guests, then the least chance that a rival wins, then the least that one checks out, both unrounded, and then the card that leaves its guests best placed. That may hint at its numbers.
- A name is saved as it was typed, and shown in the direction of its own letters. Invisible overrides, embeddings and isolates in it are left out, and a line break is shown as a space.
- Before the deal, the host can close the hotel but can't leave it.
- Removal goes by the account, whatever its name becomes, and covers that one hotel. The person reads "The host removed you from this hotel." in place of "Take a seat", even once it's full or dealt, and doesn't read "You're invited to". An attempt is refused in the same words, and changes nothing.
- "Let back in" seats nobody. The person may then take a seat as anyone may.
- Someone who gives up their own seat can come back, even if the host's Remove arrives just after they left. A robot that was removed can be added again. Neither is listed as removed.
- Whoever first asks for a rematch hosts it, with the same name, pace and robots. The others choose whether to join. Once it's dealt or closed, the next to ask hosts another, even if they were removed from it. Until then, someone who was removed from it is refused, and no hotel is opened.
- Back in "How to play" goes to the hotel in its address if that has the exact form of a code, and otherwise to the first screen.
- Nobody can be in more than 20 unfinished hotels at once, or take a seat while those and the ones that they finished in the last 24 hours come to 300.
- For a player who resigns, a game is finished at that moment, both for that limit and for "Recent stays". For the others it's finished when it ends.
- Finished games are kept for good. The first screen shows a player's last 20 finished games, and a logbook its last 40 entries.
