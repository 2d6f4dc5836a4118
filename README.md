# Black Water, Clear Water

This is a quiet territory game for two, on a tray of linked dishes. Black grinds ink, Clear adds water, and each tries to win dishes by mixing them to their own side of a gray. You can play a friend at one screen or one of three opponents, or solve six small studies.

It's a web page with a 2D canvas, written in Stet. To start it, run this with Node 22.15 or later, and open http://127.0.0.1:8080.

    stet run --watch

## A first game

A first visit always deals the same tray, and you play Black against the Novice. Point at a dish or a brass gate to see what its move would do, and click to play it. Click dish D, wait for the reply, and then click the gate between F and J. The page lists these moves, with the newest on top:

    4. Open C–F. Makes C, F and J even, at 4/8 ink.
    3. Open F–J. Tips F to Black, at 4/6 ink.
    2. Open E–H. Tips H to Clear, at 2/6 ink.
    1. Grind ink into D. Seals D for Black, at 4/5 ink.

You lead by 1 to 0, and the page suggests your next move: "Open B–C to tip 3 dishes at once."

## The rules

On your turn, you either pour or mix.

- **Press a dish to pour** one measure into it, which is ink for Black and water for Clear.
- **Press a gate to open its channel,** and the two sides mix evenly. The channel stays open, so its dishes become one pool, which shares every pour and is sealed together. Any other gates inside the pool open with it.

A dish is sealed when it holds five measures, so only a pour can seal it, and no move changes it afterward. It's Black's if it's darker than the reference gray, which is half ink, Clear's if it's paler, and nobody's if it's equal. When all are sealed, the side with more dishes wins.

Each dish shows its exact shade, such as 5/7 ink, and the measures by which one side leads. A red number marks the mix that tips the most dishes your way, if any tips two or more.

**New game** deals at random on the Blossom, the Star or the Pond, which have 7, 13 and 19 dishes. Black moves first, and each dark dish has a pale twin. To make up for moving second, the odd dish leans to Clear, except on the Blossom, where it's even. The dialog opens on what's on the table, with the focus on the chosen tray, and a study counts as one game there. Nothing changes until you press Begin, which takes one press. It warns just when that would end an unfinished game, match or study in which a person has moved, even between a match's two games.

**Take back** undoes a person's last move and any reply, even past a seal or after the end.

**Hint** shows the Master's move, and never changes the game. Pointing elsewhere covers a hint, and it lapses when anyone moves. It comes back when the pointer leaves, or the move is taken back.

**Studies** are six small trays to win against the Master. In each, just one first move wins.

The opponent and the hint think in a worker, with no time limit. On a poor connection, each waits three seconds at most for the worker's script, and then finds the same move without it, while the clouds stand still.

### A match

A match is two games on one deal, on any tray and against any opponent. "You play" is the side that you start on. Friends are the Host, who has Black in game 1, and the Guest.

After game 1, nothing starts until you press "Play the return game". Game 2 has the very same tray, with the sides changed, and Black still moves first. The tray, the scores, the list of moves and Take back cover only the game on the table, and the totals follow what's taken back.

A player's total is the dishes sealed for their side in both games. Only the totals decide, so a match can be drawn. The opponent and the hint therefore play for dishes, with no extra weight on winning a game, and look as far ahead as in one game.

A line shows both totals throughout, in place of the title if the window is short. While game 2 is unfinished, it also says when a player leads by more than the unsealed dishes and so can't be caught, though play goes on. After the end, "New match" deals afresh with the tray size, opponent and sides of game 1.

### Swapping sides

On your turn against an opponent, "Swap sides" gives you its side and gives it yours. A swap isn't a move, and isn't listed. No dish changes and the same side is still to move, so the opponent plays next, after its usual pause, as if that side had always been its own. A hint or a first tap is dropped.

The side that you hold is yours, with all its moves and dishes. Take back, the ending, "Play again", New game and its warning, and a match's totals and return game all go by that side. Only another swap undoes a swap.

You can't swap while the opponent is thinking, after the end, between friends or in a study. Nor can you in game 2 of a match, where a swap would hand over game 1's dishes or count one side twice. The button is then disabled, and S does nothing.

### Saving

The browser keeps one game or match, with any swap, and which studies are solved. Its tabs share them, and a new game, match or study replaces all that's on the table. If a tab has missed another's changes, a press that would change the game just brings it up to date.

If a damaged save leaves game 1 unfinished, the match opens there, and game 2 is dropped. A save from before there were matches is one game.

### Fingers, keys and screens

With a finger, tap once to see a move and again to play it. A screen reader's press always plays the move that it names.

H gives a hint, U takes back, S swaps sides, and ? shows the rules. On the tray, Enter and Space play the move on show, whether the mouse, a tap, the focus or a hint put it there, or else the dish or gate that has the focus. Whenever a hint appears or comes back, it takes the focus if that's on the tray, and otherwise leaves it alone.

The arrows get from any dish or closed gate to any other, and never move against their own direction. Left and Right keep to a row for as long as it lasts. Up and Down go to the nearest dish or gate on that side, so they stop at the gates between rows. Only the arrows repeat when they're held, and with Alt, Ctrl or Meta they're left to the browser.

In any window from 320 pixels wide, the tray is at least 240 across. If it doesn't fit, it scrolls with the page, which never scrolls sideways. A dish's letter is at least 10 pixels, and clear of its shade, lead and seal. A gate's target is at least 24 across, and the middle of a dish or gate always means that dish or gate.

A sideways phone shows the whole tray, the prompt and both scores together, and the tray stays in sight if you scroll to the buttons or the moves. That goes for any window that's wider than it's tall, from 488 to 1024 pixels wide and up to 480 tall. A narrower one has the prompt below the tray. Turning the phone never changes the game. If New game scrolls, Begin and its warning stay in sight.

With forced colors, New game's chosen tiles are filled, and the score of the side to move has a thick ring.

## Limits

- The Blossom strongly favors Black between good players, which a match evens out. Between two Masters, Black won 58 of 60 games there, against 9 of 20 on the Star and 6 of 20 on the Pond.
- When an arrow scrolls a short window, such as 1280 by 450, under a resting mouse, the move under the mouse may go on show, and Enter then plays that.
- At 320 by 180, the dialogs are cramped.
- A swap drops a hint for good only in the tab that swaps.
- Stet's pages are experimental. This one has been tried only in Chromium, and on no real phone.

## What is proved

`stet prove` proves the following for every input, from whatever tray was dealt.

**The tray.** Mixing conserves ink and water exactly, and a pour adds one measure of the player's own. A pour is allowed just when its dish has room, and a mix just when it joins two pools that have room. A move reaches just the dishes that are joined to it, which share their pool evenly and stay joined. No move changes a sealed dish. Whom a dish favors, the scores, the winner, and the choice and count of the red numbers all follow the rules. Every game ends, and an odd number of dishes can't end in a draw.

**A game,** even from a damaged save. Its tray is what its moves lead to, up to the first that the rules refuse, and holds exactly what was dealt and poured. A move is made just when it's allowed and in turn. Take back returns to the very tray of a person's last move. A swap is allowed just when the rules above say, and changes only who holds each side. A game or match counts as under way just when New game is to warn, and a swap never lifts that. A save reads back as the same game.

**A match.** Only a finished game 1 has a return game, which starts as described, and no move, take back or swap in game 2 alters game 1 or returns to it. The totals, the winner and who can't be caught follow the rules, and a player who can't be caught does win, however the game is played out. If a save can be read, its repair drops game 2 just when game 1 is unfinished, leaves a single game alone, and never makes a study part of a match.

**The opponent.** Its search ends, and gives an allowed move unless the tray is finished. It counts each sealed dish in full for its true owner, however narrow the lead, and guesses at an unsealed pool in favor of the side that leads there. When it plays for a win, it rates a win above any unfinished tray and a loss below. When it plays for dishes, a finished tray counts for its dishes and nothing more.

By that count, no move is better than the one that it picks, as far as it looks. The Novice looks one move ahead, and the Student two. Playing for a win, the Student never misses a move that wins at once or after any reply. The Master looks two moves further at a time, from two up to 24, until its allowance of trays to try runs out. This holds for up to 600 dishes and channels, and the Pond has 61. The page plays a move for the opponent only if it came from asking the chosen opponent about that very game.

**The canvas.** A label is written with the exact shade and lead of the pool that it's given, and a seal with the exact shade and the true owner.

The search is proved not to panic, short of running out of stack or memory, and the other proofs are about calls that return. Those about the page rest on Stet's experimental model of pages. That a first tray's channels lie among its dishes is checked at run time, as are the indexes in the views and the painting.

## What is only tested

`stet test` needs Chromium. `stet test --scripts` also runs test/, which needs Python 3, and drives the built site with real keys and a slow or missing worker.

- **The page itself is tested.** That includes whether a press reaches the right rule, and whether the answer is saved and shown in the right place. Tests cover the example above, the mouse, touch, keys, dialogs, words, leaning dishes, storage, two tabs and forced colors, and the arrows on every tray as its gates go.
- **The deals and the studies are tested.** A search of every move confirms each study's one winning start. Along every line, no hint throws away a win, and the Master forgives no mistake.
- **The opponent's strength is tested,** and the Master can be wrong. It sees further than the Student in the studies, two endings and the first moves of every size of tray, and gets all the dishes that it can from the Blossom's endings. Six whole games pin the opponents' moves. Other tests check that the search is asked the right question, with a worker or without, and plays for dishes just in a match.
- **The picture is tested.** Tests read back its lettering and look at its colors, even after a damaged save or a wipe by the browser. The shapes of the letters are checked only by eye.
- **The layout is measured** in Chromium's fonts, at phone and desktop sizes and in 121 windows from 320 by 60 up. Only one test has a touch screen, where the buttons are taller, and at 667 by 375 their second row needs a scroll.

Tests also compare the rules with a model in which the liquid flows, whole matches with a plain tally, and the search with a plain one of their own.

## The code

It's all in site/src, and these are its parts.

| Files | What they hold |
|-|-|
| fraction, pool, tray, turn | The rules and their claims |
| search, best_play | The opponent, and what its claims mean by a best move |
| layout, deal, study | The trays |
| game, game/ | A game as its list of moves, with its replay, swaps, matches and saves |
| standings | A match's totals and its winner |
| proofs/ | The lemmas behind the claims |
| session, aim, thinking | The game on the table, the move on show, and the worker |
| board, paint/ | The canvas |
| words, match_words | What's said about dishes, moves and matches |
| app, targets, panel, prompt, controls, new_game, studies, help | The views |
| helpers.tests | The games and steps that the tests share |

A pool counts whole measures, so the rules never divide, and floats only place and paint things. A save is a seed or a study and its moves, so the deals, the studies and the channels' numbers must never change. saves.tests pins them, and the form of a save. The spec functions, the claims and the tests' plain models restate the code in order to check it, so keep them apart from it.

The page uses Stet's look, icons, dialog and shortcuts, and extra/perlin for the clouds. It leaves out extra/undo, since the saved list of moves is already the history, and outlasts a reload.
