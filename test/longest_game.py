#!/usr/bin/env python3
"""Plays all 1,000 turns of a game on the built server, by having two players dodge every checkout.

After each turn, every guest has to be where Python's own integers put them, and each notebook has
to rule out just the rooms that its player's guests have been in. Each player has to be sent just
their own near misses, from the whole game.
"""
import http.client, itertools, json, os, re, subprocess, time, uuid

CARDS = {
    "next_door": lambda n: n + 1,
    "three_along": lambda n: n + 3,
    "elevator": lambda n: n + 10,
    "double": lambda n: 2 * n,
    "odd_rooms": lambda n: 2 * n - 1,
    "neighbors": lambda n: n + 1 if n % 2 else n - 1,
    "mirror": lambda n: n + 9 - 2 * ((n - 1) % 10),
    "staircase": lambda n: n + 10 if (n - 1) % 20 < 10 else n - 10,
    "carousel": lambda n: n + 9 if n % 10 == 1 else n - 1,
}


def wait_for_log(pattern):
    for _ in range(600):
        with open("server.log") as log:
            if found := re.search(pattern, log.read(), re.S):
                return found
        time.sleep(0.1)
    raise TimeoutError(f"the server never logged {pattern}")


class Player:
    def __init__(self, name):
        self.connection = http.client.HTTPConnection("127.0.0.1", int(os.environ["PORT"]))
        self.headers = {"content-type": "application/json"}
        account = {"name": name, "email": f"{name}@example.com", "password": "a-long-password"}
        self.call("account/join", **account, code=None)
        self.call("account/join", **account, code=wait_for_log(rf"{name}@.*?mail: +(\S+)\n")[1])

    def call(self, name, /, **arguments):
        headers = {**self.headers, "idempotency-key": str(uuid.uuid4())}
        self.connection.request("POST", f"/_calls/{name}", json.dumps(arguments), headers)
        reply = self.connection.getresponse()
        body = reply.read()
        assert reply.status < 300, (name, reply.status, body)
        if cookie := reply.getheader("set-cookie"):
            self.headers["cookie"] = cookie.split(";")[0]
        return json.loads(body or "null")


def safe_cards(guests, seat, decks, lucky):
    """Yields each held card that checks nobody out, with the guests and decks that it leaves."""
    for card in decks[seat][:3]:
        # No card brings a guest back from above room 60.
        moved = {CARDS[card](n): owner for n, owner in guests.items() if n <= 60}
        if not any(n in lucky[owner] for n, owner in moved.items()):
            yield card, moved, decks | {seat: [other for other in decks[seat] if other != card]}


def can_go_on(guests, seat, decks, lucky):
    choices = safe_cards(guests, seat, decks, lucky)
    return not decks[seat] or any(can_go_on(it, 1 - seat, left, lucky) for _, it, left in choices)


def dodge(guests, seat, decks, lucky):
    """Returns a move after which the known cards can be played out with no checkout."""
    for card, moved, left in safe_cards(guests, seat, decks, lucky):
        for room in set(range(1, 10)) - set(moved):
            if can_go_on(moved | {room: seat}, 1 - seat, left, lucky):
                return card, room


def known_deck(held, played):
    """After six turns, the rest of a deck is the cards that were last played."""
    return held + (played[-6:] if len(played) >= 6 else [])


def play_to_the_end(players):
    """Returns the guests at the end, or None if the players got cornered."""
    code = players[0].call("hotels/open", name="The Long Stay", pace="brisk")
    players[1].call("lobby/join", code=code)
    players[0].call("dealing/deal", code=code)
    guests, played, visited, near_misses = {}, [[], []], set(), [[], []]
    for turn in itertools.count(1):
        views = [player.call("hotel_view/get", code=code)["game"] for player in players]
        assert [(int(it["room"]), it["seat"]) for it in views[0]["guests"]] == list(guests.items())
        visited |= {(owner, n) for n, owner in guests.items() if n <= 50}
        possible = [[n for n in range(21, 51) if (it, n) not in visited] for it in (0, 1)]
        assert all([it["possible"] for it in view["notebooks"]] == possible for view in views)
        assert [view["my_near_misses"] for view in views] == near_misses
        if views[0]["is_over"]:
            assert turn == 1001 and views[0]["winners"] == [] and any(near_misses)
            return guests

        seat, lucky = views[0]["current"], [view["my_lucky"] for view in views]
        decks = {it: known_deck(views[it]["my_cards"], played[it]) for it in (0, 1)}
        move = dodge(guests, seat, decks, lucky)
        if not move:
            players[0].call("absence/resign", code=code)
            return None

        card, room = move
        played[seat].append(card)
        players[seat].call("turns/play", code=code, turn=turn, card=card, room=room)
        guests = {CARDS[card](n): owner for n, owner in guests.items()} | {room: seat}
        for n, owner in sorted(guests.items()):
            if next_to := [it for it in (n - 1, n + 1) if it in lucky[owner]]:
                near_misses[owner].append({"entry": turn, "room": n, "next_to": next_to})


settings = {**os.environ, "SMTP": "log"}
with open("server.log", "w") as log:
    server = subprocess.Popen([os.environ["PROGRAM"]], env=settings, stdout=log, stderr=log)
try:
    wait_for_log("ready")
    players = [Player("ann"), Player("bo")]
    guests = next(filter(None, (play_to_the_end(players) for _ in range(50))))
    print(f"{len(guests)} guests, and the highest room has {len(str(max(guests)))} digits")
finally:
    server.terminate()
    server.wait()
