#!/usr/bin/env python3
"""When no worker can be loaded, each opponent still makes its own move."""
from chromium import open_tab

# site/src/session.tests expects the same moves from a worker.
FIRST_MOVES = {"novice": "Open D–F", "student": "Open A–B", "master": "Grind ink into B"}


def is_refused(headers):
    global refusals
    is_worker = headers["Sec-Fetch-Dest"] == "worker"
    refusals += is_worker
    return is_worker


def reply_to(game):
    global refusals
    refusals = 0
    with open_tab(is_refused) as tab:
        tab.open_game(game)
        has_moved = f"document.querySelectorAll('.history li').length > {len(game['moves'])}"
        tab.wait_for(has_moved, f"the {game['rival']['skill']} didn't move")
        assert refusals > 0, "no worker was asked for"
        return tab.run("document.querySelector('.history li').textContent")


for skill, move in FIRST_MOVES.items():
    rival = {"side": "black", "skill": skill}
    made = reply_to({"opening": {"dealt": ["blossom", 3]}, "rival": rival, "moves": []})
    assert made.startswith(f"{move}."), f"the {skill} played: {made}"

# The Student plays for dishes only in a match, as in site/src/matches.tests.
CHANNELS = "AB AC AD BD BE CD CF DE DF DG EG FG".split()
moves = [
    {"open": CHANNELS.index(move)} if move in CHANNELS else {"pour": "ABCDEFG".index(move)}
    for move in "EG DF D E BE B B B B AD AC A B A A A".split()
]
student = {"side": "black", "skill": "student"}
ending = {"opening": {"dealt": ["blossom", 42]}, "rival": student, "moves": moves}
for game, move in [(ending, "Open A–B"), ({**ending, "leg": "first"}, "Grind ink into")]:
    made = reply_to(game)
    assert made.startswith(move), f"the student played: {made}, and not {move}"
