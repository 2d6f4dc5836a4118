#!/usr/bin/env python3
"""When no worker can be loaded, each opponent still makes its own move."""
from chromium import WorkerScript, open_tab
from games import TELLING_TRAY, against, as_first_leg, dealt

# site/src/session.tests expects the same moves from a worker.
FIRST_MOVES = {"novice": "Open D–F", "student": "Open A–B", "master": "Grind ink into B"}


def reply_to(game):
    script = WorkerScript(is_refused=True)
    with open_tab(script) as tab:
        tab.open_game(game)
        has_moved = f"all('.history li').length > {len(game['moves'])}"
        tab.wait_for(has_moved, f"the {game['rival']['skill']} didn't move")
        assert script.requests > 0, "no worker was asked for"
        return tab.run("texts('.history li')[0]")


for skill, move in FIRST_MOVES.items():
    made = reply_to(against(TELLING_TRAY, skill, playing="black"))
    assert made.startswith(f"{move}."), f"the {skill} played: {made}"

# The Student plays for dishes only in a match, as in site/src/matches.tests.
ending = dealt("blossom", 42, "E–G D–F D E B–E B B B B A–D A–C A B A A A")
for game, move in [(ending, "Open A–B"), (as_first_leg(ending), "Grind ink into")]:
    made = reply_to(against(game, "student", playing="black"))
    assert made.startswith(move), f"the student played: {made}, and not {move}"
