# Black Water, Clear Water

A quiet territory game for two, on a tray of linked dishes. Play a friend at one screen or one of three opponents, on 7, 13 or 19 dishes, or solve six small studies. It's a web page with a 2D canvas, written in Stet. Stet's pages are experimental, and this one has been tried only in Chromium.

    stet run --watch    # serves it at http://127.0.0.1:8080
    stet test           # needs Node 22.15 or later, and Chromium
    stet prove

## Playing

Press a dish to pour a measure into it: ink for Black, water for Clear. Or press a brass gate to open its channel, and the two sides mix evenly. A dish is sealed when it holds five measures. It's Black's if it's darker than the reference gray, which is half ink, and Clear's if it's paler. When all are sealed, the side with more dishes wins.

A dish shows its exact shade, such as 5/7 ink, and the measures by which one side leads. Point at a move to see what it would do. With a finger, tap once to see it and again to play it. A red number marks the mix that tips the most dishes your way, if any tips two or more. The arrow keys and Enter work on the tray, H gives a hint, U takes back, and ? shows the rules.

## Where the brief was silent

- **A channel stays open.** The dishes that it joins become one pool, which shares every pour and is sealed together. That's what lets one mix tip several dishes. Any other gates inside a pool open with it.
- **Taking back rewinds the game,** so it can go back to before a dish was sealed.
- **The deal.** Each dark dish has a pale twin, and Black moves first. On 13 and 19 dishes, the odd one leans to Clear to make up for that. On 7 it's even, and in trials that tray favored Black. Only a first visit's deal is fixed.
- **Saving.** The browser keeps one game, shared by its tabs, and which studies are solved. A new game or a study replaces the game.

## The rules that it keeps

A pool counts whole measures, and each dish's share is that count over the number of dishes. The rules never divide or round. Floats are used only to place and paint things.

These are proved, for every tray and move:

- Mixing conserves ink and water exactly, and a pour adds one measure of the player's own.
- A move reaches every dish that's joined to it, and no other. A pool is shared among just the dishes that are in it.
- No move changes a sealed dish.
- A dish favors Black just when it has more ink than water, Clear just when it has less, and neither side when it equals the reference.
- The opponent values a sealed dish in full for its true owner, however narrow the lead, and at nothing if it equals the reference. Any move that it picks is allowed.
- No game can go on forever.
- The mixes that are marked are just those with the highest count of tipped dishes, if that's two or more. The counting itself is only tested.

These are only tested:

- Which moves are allowed, each dish's share and the score, against a model in which the liquid flows from dish to dish.
- That the opponent's search finds a best move, against one that prunes nothing, three moves deep on the small tray. The Master, which also gives the hints, stops after a fixed number of trays, so it can be wrong.
- That each study has just one winning first move, by an exhaustive search.
- The page: mouse, touch and keys, taking back, two tabs, bad saves, its words, and the colors of the rims, labels and seals on the canvas. The lettering on the canvas has been checked only by eye.

## The code

It's all in site/src.

| Files | What they hold |
|-|-|
| fraction, pool, tray, turn | The rules and their claims |
| search | The opponent |
| layout, deal, study, game | The trays, and a game as its list of moves |
| session, aim | The page's state |
| board, paint/ | The canvas |
| words | What's said about dishes and moves |
| app, targets, panel, prompt, controls, new_game, studies, help | The views |

It uses Stet's look, icons, dialog and shortcuts, and extra/perlin for the clouds. It leaves out extra/undo, since the saved list of moves is already the history, and outlasts a reload.
