# Notes

These are the rules, by subject. Those marked **Always** must always hold. The rest are those that a user would notice, and that neither SPEC.md nor README.md gives.

## Who may see and do what

**Always:**
- A *visitor* may read how to play, create an account and sign in.
- *Anyone who is signed in* may open a hotel, and is then its host. With a hotel's code they may see its name and who is in it, and take a seat until the deal. They can't watch its game, and are sent no notebook.
- A *player* sees every guest, every turn, every checkout and every notebook in their hotel, and their own lucky numbers and cards. They may play, skip a late rival, and leave.
- The *host* is a player who may also add robots and deal. They see no more of a game than any other player.
- *Staff and admins* look after accounts. They see no more of a hotel than anyone else.
- The *robots' job* has no account. It isn't to be given more power so that the saved rules can recognize it.

## Hotels and rematches

- Before the deal, the host can close the hotel but can't leave it.
- Whoever first asks for a rematch hosts it, with the same name, pace and robots. The others choose whether to join. Once it's dealt or closed, the next to ask hosts another.
- Back in "How to play" goes to the hotel in its address if that has the exact form of a code, and otherwise to the first screen.

## Removal

**Always:**
- Only the host removes a player or lets them back in, and only before the deal. Until then the host sees whom they've removed, and nobody else is sent that list.
- Nobody whom the host removed gets a seat in that hotel, by any way in, until the host lets them back in.

**Also:**
- Removal covers that one hotel, whatever the person's name becomes. Someone who was removed from a rematch is refused when they ask for it again, and no hotel is opened, until it's dealt or closed.
- The person reads "The host removed you from this hotel." in place of "Take a seat", even once it's full or dealt, and doesn't read "You're invited to". An attempt is refused in the same words, and changes nothing.
- Someone who gives up their own seat can come back, even if the host's Remove arrives just after they left. A robot that was removed can be added again. Neither is listed as removed.

## The game

**Always:**
- No two guests ever share a room, however large the numbers become.
- A card moves every guest at once, by the same exact rule. Nothing else moves a guest, and no guest is lost.
- A new guest checks into an empty room below ten.
- Only the player whose turn it is can play, with a card that they hold, and nobody plays a turn twice.
- Only the host deals, and only once. Everyone gets three different lucky numbers, which never change.
- A guest checks out only from one of their owner's unused lucky numbers, and always does on reaching one, whoever played the card, unless their owner has resigned.
- Nobody is told another player's lucky number until it has been used for a checkout, even once the game is over.
- Two checkouts win, and nothing else does, not even being the last player left. A game that's over never changes.
- A game changes only by a turn, a skip or a resignation. The logbook records each of those and nothing else, and a record is never changed.
- Players resign only for themselves, and for good.
- A deck changes only by its owner's turn.

**Also:**
- Two players may be dealt the same lucky number.
- Each player has their own shuffled deck of the nine cards, and holds the top three.
- The first player is drawn by lot, and play goes round in the order that seats were taken.
- If a card leaves no empty room below ten, it's still played, and nobody checks in.
- Everyone who has two checkouts after the same card shares the win, even if one of them has three. That score reads "3 checkouts".
- A list of three or more rooms or winners reads "21, 23 and 22".
- A player who resigns can still watch. Their guests go on moving.
- "Latest turns" shows the logbook's last 40 entries.
- A robot plays after three seconds, and knows only what a person in its seat would. It picks the card that checks out most of its own guests, then the least chance that a rival wins, then the least that one checks out, both unrounded, and then the card that leaves its guests best placed.

## The clock

**Always:**
- Only a rival who is still playing can skip a turn, once its time has run out. Resigning out of turn doesn't restart that time.

**Also:**
- A turn lasts two minutes or a day, as the host chose, by the server's clock, which runs through an outage. A late player can still play until a rival skips them.
- No mail says whose turn it is, but the tab's title does. A hidden tab checks every ten seconds, if its browser lets it.

## Notebooks and risks

**Always:**
- A notebook never misleads. A player's unused lucky number is always possible for them, so a card that's marked "Safe" never checks out a rival's guest.
- Notebooks and risks come only from what every player has seen happen. They're the same whatever anyone's unused numbers are.

**Also:**
- In a player's notebook, each room from 21 to 50 is *used* if they checked out of it, *ruled out* if it isn't used and a card left one of their guests there before any resignation of theirs, and otherwise *possible*. It covers the whole game, even if that leaves only their real numbers.
- A player can open any notebook, their own included, also after resigning or once the game is over. Choosing the same player again clears it. During a preview, its marks are still those of the game as it stands.
- A risk counts only rivals who haven't resigned, and counts a shared win as a rival's win. Every set of a rival's possible rooms is as likely to be their unused numbers, whatever anyone else has. A chance of zero is left out, and a card with neither chance reads "Safe".
- A preview is labeled with its card, and marks each rival's guest who would land on a room that's possible for that rival. A guest who goes above room 50, or comes back, has no trail. The tag of one who goes up says where from.

## Near misses

**Always:**
- A near miss that's told of really happened, on that turn, and is counted once.
- Only a guest's owner is told of its near miss, by a line or by a count, even once the game is over.
- No checkout, winner, notebook, risk or robot's move depends on a near miss.

**Also:**
- A near miss is when anyone's card leaves a guest in the hotel, one room above or below a lucky number of their owner's that's still unused after that card's checkouts. Floors don't matter, so rooms 20 and 51 can count. A guest between two such numbers has one near miss, which names both. A skip or a resignation gives none, and a player has no more once they've resigned.
- In "Latest turns", it has a quiet line under its turn, after any checkouts, lowest room first, and no pop-up. It reads "So close! Your cat landed in 30, next door to lucky room 31." The line stays if that number is used later, or its player resigns.
- A player's own score counts their near misses over the whole game, as in "1 of 2 checkouts, 4 near misses", and leaves out a count of zero. "Resigned" has no count.

## Finished games

**Always:**
- A game is finished for a player when they resign, or else when it ends. It then keeps its place among their finished games, whatever anyone does in it afterwards.
- Everything that an earlier version saved still opens and plays.

**Also:**
- Finished games are kept for good, and "Recent stays" shows a player's last 20.
- Nobody can take a seat while their unfinished hotels, and those that they finished in the last 24 hours, come to 300.

## Names

**Always:**
- No name, a person's or a hotel's, changes how the text around it reads, on any screen or in the tab's title.
- Nobody is newly named "You", in any capitals or with any spaces around it, whether they create an account or are invited.

**Also:**
- A name is saved as it was typed, and shown in the direction of its own letters. Invisible overrides, embeddings and isolates in it are left out, and a line break is shown as a space.
