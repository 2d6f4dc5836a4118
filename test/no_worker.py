#!/usr/bin/env python3
"""When no worker can be loaded, each opponent still makes its own move."""
from chromium import open_tab

# site/src/session.tests expects the same moves from a worker.
FIRST_MOVES = {"novice": "Open D–F", "student": "Open A–B", "master": "Grind ink into B"}


def is_refused(headers):
    global refusals
    is_worker = headers["Sec-Fetch-Dest"] == "worker"
    refusals += is_worker
    return is_worker


for skill, move in FIRST_MOVES.items():
    refusals = 0
    with open_tab(is_refused) as tab:
        rival = {"side": "black", "skill": skill}
        tab.open_game({"opening": {"dealt": ["blossom", 3]}, "rival": rival, "moves": []})
        tab.wait_for("document.querySelector('.history li') != null", f"the {skill} didn't move")
        made = tab.run("document.querySelector('.history li').textContent")
        assert made.startswith(f"{move}."), f"the {skill} played: {made}"
        assert refusals > 0, "no worker was asked for"
