# Notes

## Open questions about the spec

- **Is checking out a choice?** The spec says that a guest "can" check out. Here they do so at once, on anyone's turn. Nobody gains by staying, and a button would be a race against the next card.
- **Who wins if one card gives two players their second checkout?** Here they share the win.
- **What if a card leaves no empty room below ten?** Here the card is still played, and nobody checks in on that turn.
- **Can a lucky number be used twice?** Here it can't, so a win takes two different ones.
- **Are unused lucky numbers shown when the game ends?** Here they never are.
- **Can a game go on for ever?** Room numbers have no limit, but here a game that nobody has won after 1,000 turns ends with no winner. Most take 10 to 30.
- **Should finished games be kept for ever?** Here they are, in the server's memory, at about 1 KB each. A daily limit keeps one account from filling it quickly, but anyone can make more accounts. The alternative is to delete a game some months after it ends.
- **May a robot's moves give its numbers away?** Here a robot always plays its best move, so someone who works through its rule can sometimes be sure of an unused number. The alternative is to have it choose at random among good moves.
- **Should removing someone keep them out?** Here they can come back with the code, even just before the deal, which then seats them for good. The host's only remedy is to close the hotel. The alternative is to bar them.
- **Should the last player left win?** The spec says only that two checkouts win. So here someone who is about to lose a game for two can resign, and nobody wins.
- **Should a turn's clock stop while the server is down?** Here it doesn't, so after an outage a rival can skip someone who had no chance to play.

## Rules that must always hold

### Who may see and do what

- A **visitor** may read how to play, create an account and sign in.
- **Anyone who is signed in** may open a hotel, and is then its host. With a hotel's code they may see its name and who is in it, and take a seat until the deal. They can't watch its game.
- A **player** sees every guest, every turn and every checkout in their hotel, and their own lucky numbers and cards. They may play on their own turn, skip a rival whose time has run out, and leave.
- The **host** is a player who may also add robots, remove players before the deal, and deal. They see no more than any other player.
- **Staff and admins** look after accounts. They see no more of a hotel than anyone else.

### The game

1. No two guests ever share a room, however large the numbers become.
2. A card moves every guest at once, by the same exact rule. Nothing else moves a guest, and no guest is lost.
3. A new guest checks into an empty room below ten.
4. Only the player whose turn it is can play, with a card that they hold, and nobody plays a turn twice.
5. Only the host deals, and only once. Everyone gets three different lucky numbers, which never change.
6. A guest checks out only from one of their owner's unused lucky numbers, and always does on reaching one, whoever played the card, unless their owner has resigned.
7. Nobody is told another player's lucky number until it has been used for a checkout.
8. Two checkouts win, and nothing else does. A game that's over never changes.
9. A game changes only by a turn, a skip or a resignation. The logbook records each of those and nothing else, and a record is never changed.
10. Players resign only for themselves, and for good. Only a rival who is still playing can skip a turn, once its time has run out.
11. A deck changes only by its owner's turn.

## Other rules

- Lucky numbers are from 21 to 50. Two players may be dealt the same one.
- Each player has their own shuffled deck of the nine cards, and holds three. A played card goes to the bottom.
- The first player is drawn by lot, and play goes round in the order that seats were taken.
- A turn lasts two minutes or a day, as the host chose, by the server's clock. A late player can still play until a rival skips them. No mail says whose turn it is, but the tab's title does. A hidden tab checks every ten seconds, if its browser lets it.
- A player who resigns can still watch. Their guests go on moving.
- A game ends with no winner if only one player is left, or only robots.
- A robot plays after three seconds, and knows only what a person in its seat would.
- Before the deal, the host can close the hotel but can't leave it.
- Whoever first asks for a rematch hosts it, with the same name, pace and robots. The others choose whether to join. Once it's dealt or closed, the next to ask hosts another.
- Nobody can be in more than 20 unfinished hotels at once, or take a seat while those and the ones that they finished in the last 24 hours come to 300.
- The first screen shows a player's last 20 finished games, and a logbook its last 40 entries.
