"""Games in the form that the page saves, written as they are in site/src/helpers.tests."""

# A save names a channel by its place in the tray's list, which site/src/saves.tests pins.
CHANNELS = {
    "blossom": "AB AC AD BD BE CD CF DE DF DG EG FG",
    "star": "AC AD BC BF CD CF CG DE DG DH EH FG FI FJ GH GJ GK HK HL IJ JK JM KL KM",
    "crossing": "AB AC BC CD CE DE",
}


def moves_on(tray, moves):
    """A mix is written as a pair, such as "C–D", and a pour as a letter."""
    return [
        {"open": CHANNELS[tray].split().index(word.replace("–", ""))}
        if "–" in word
        else {"pour": ord(word) - ord("A")}
        for word in moves.split()
    ]


def dealt(shape, seed, moves=""):
    return {"opening": {"dealt": [shape, seed]}, "moves": moves_on(shape, moves)}


def study(name, moves=""):
    """A study's tray, between friends."""
    return {"opening": {"study": name}, "moves": moves_on(name, moves)}


def against(game, skill, playing="clear"):
    return {**game, "rival": {"side": playing, "skill": skill}}


def as_first_leg(game):
    return {**game, "leg": "first"}


# Black is to move, and leads 2 to 1. B, C and E are sealed.
MIDGAME = dealt("blossom", 42, "E B C B D E")

# Each opponent opens this tray in its own way. The Master, and so the hint, grinds ink into B.
TELLING_TRAY = dealt("blossom", 3)
