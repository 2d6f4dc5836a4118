# Black Water, Clear Water

A quiet territory game for two, on a tray of linked dishes. Play a friend at one screen or one of three opponents, on 7, 13 or 19 dishes, in one game or a match of two, or solve six small studies. It's a web page with a 2D canvas, written in Stet. Stet's pages are experimental, and this one has been tried only in Chromium.

    stet run --watch    # serves it at http://127.0.0.1:8080
    stet test           # needs Node 22.15 or later, and Chromium
    stet test --scripts # also runs test/, which needs Python 3
    stet prove

## Playing

Press a dish to pour a measure into it: ink for Black, water for Clear. Or press a brass gate to open its channel, and the two sides mix evenly. A dish is sealed when it holds five measures. It's Black's if it's darker than the reference gray, which is half ink, and Clear's if it's paler. When all are sealed, the side with more dishes wins.

A dish shows its exact shade, such as 5/7 ink, and the measures by which one side leads. Point at a move to see what it would do. With a finger, tap once to see it and again to play it. A red number marks the mix that tips the most dishes your way, if any tips two or more. The arrow keys and Enter work on the tray, H gives a hint, U takes back, S swaps sides, and ? shows the rules. Only the arrows repeat when they're held. With Alt, Ctrl or Meta held, an arrow is left to the browser.

The arrows can get from any dish or closed gate to any other, and never move the focus against their own direction. Left and Right keep to a row for as long as it lasts. Up and Down go to the nearest dish or gate on that side, so they stop at the gates between two rows of dishes.

While the focus is on the tray, Enter and Space play the move that's on show, whether the mouse, a tap, the focus or a hint put it there. With none on show, they play the dish or gate that has the focus. A screen reader's press always plays the one that it names.

A hint that appears while the focus is on the tray takes the focus, so the arrows go on from it. That includes one that comes back, after the mouse has covered it or a move has been taken back. If the focus is anywhere else, it stays there. Asking for a hint never changes the game.

On a phone that's held sideways, the whole tray, the prompt and both scores show together. The buttons and the list of moves may need a scroll, and the tray stays in sight meanwhile. That layout is for any window that's wider than it's tall, from 488 to 1024 pixels wide and up to 480 tall. A narrower one, such as a split screen, has the prompt below the tray. Turning the phone never changes the game.

In any window that's at least 320 pixels wide, however short, the tray is at least 240 across. If it doesn't fit, it scrolls with the page, which never scrolls sideways.

On a small screen, a dish's letter is still set at 10 pixels, clear of its shade, lead and seal. A gate's target is at least 24 pixels across, and the middle of a dish or gate still means that dish or gate.

With forced colors, as in a high contrast theme, New game's chosen tiles are filled, and the score of the side to move has a thick ring.

## Swapping sides

On your turn against an opponent, "Swap sides" gives you its side, and gives it yours. So you can take over a lost position, or watch the Master get out of your trouble.

- **A swap isn't a move,** and isn't listed. No dish changes, and the same side is still to move. So the opponent plays next, after its usual pause, as if that side had always been its own. A hint or a first tap lapses.
- **The side that you hold is yours, with all its moves and dishes.** Take back goes to the last of those moves, and New game's warning counts them as yours. The ending, "Play again" and New game go by that side too.
- **Take back doesn't undo a swap.** To get your side back, swap again on your turn.
- **You can't swap** while the opponent is thinking, after the end, between friends, in a study or in game 2 of a match. The button is then disabled, and S does nothing.
- **In a match, you can swap in game 1 only.** The totals follow the side that you hold, and game 2 gives you the other side from the one that you finished on. A swap in game 2 would either hand game 1's dishes to the other player, or count the same side twice for you, and a player who "can't be caught" could then lose.
- **It's saved,** and shared by tabs, as a move is.

## A match

The side that you take decides a lot, so New game also offers a match: two games on one deal, on any tray and against any opponent. "You play" is your side in game 1, unless you swap. Friends are the Host, who has Black in game 1, and the Guest.

- **The games.** When game 1 ends, nothing starts until you press "Play the return game". Game 2 starts from the very same tray, with the sides changed, and Black still moves first. The tray, the two scores and the list of moves show only the game on the table.
- **The totals.** A player's total is the dishes sealed for their side in game 1, plus those in game 2. Leaning dishes, and those sealed at the reference, count for nobody. A line shows both totals throughout, and in a short window, as on a sideways phone, it takes the title's place. While game 2 is unfinished, it also says when a player leads by more than the dishes that are unsealed, and so can't be caught. Play goes on.
- **The end.** Only the totals decide, so a match can be drawn. "New match" deals afresh, with the tray size, opponent and sides of game 1.
- **The opponent and the hint play for dishes,** and give no extra weight to winning the game on the table. Each opponent looks as far ahead as it does in one game.
- **Take back** works within the game on the table, even after its end, and the totals follow. It never goes from game 2 back into game 1.
- **Replacing it.** New game warns from a person's first move until game 2 ends, including between the games. A study replaces the whole match.
- **Saving.** A match is kept and shared as a game is. If a damaged save leaves game 1 unfinished, the match opens there, and game 2 is dropped. A save from before there were matches is one game.

## Where the brief was silent

- **A channel stays open.** The dishes that it joins become one pool, which shares every pour and is sealed together. That's what lets one mix tip several dishes. Any other gates inside a pool open with it.
- **Only a pour seals.** A mix tips dishes, and its channel stays open.
- **Take back may rewind past a seal,** even after the end. No *move* changes a sealed dish.
- **The deal.** Each dark dish has a pale twin, and Black moves first. On 13 and 19 dishes, the odd one leans to Clear to make up for that. On 7 it's even. Only a first visit's deal is fixed.
- **A known limit: the Blossom strongly favors Black between good players.** Between two Masters, Black won 58 of 60 games on its 7 dishes, against 9 of 20 on the Star and 6 of 20 on the Pond. Every deal stays as it is, and a match evens it out.
- **New game warns** that Begin ends the game under way, just when that game or study is unfinished and has a move by a person. Opening the dialog changes nothing, and Begin takes one press. It opens on what's on the table, with the focus on the chosen tray, and a study counts as one game there. If it scrolls, Begin and its warning stay in sight.
- **A poor connection.** The opponent and the hint think in a worker. Each waits three seconds at most for its script, and then thinks without it, while the clouds stand still. The move is the same either way, and the thinking itself has no time limit.
- **Saving.** The browser keeps one game or match, shared by its tabs, and which studies are solved. A new game, a new match or a study replaces it. If a tab has missed another's changes, a press that would change the game just brings it up to date. A save is a seed and its moves, so what a seed deals must never change.

## Limits

- When an arrow scrolls a short window, such as 1280 by 450, under a resting mouse, the move under the mouse may go on show, and Enter then plays that.
- At 320 by 180, the dialogs are cramped.
- A swap drops a hint for good only in the tab that swaps.

## The rules that it keeps

A pool counts whole measures, and each dish's share is that count over the number of dishes. The rules never divide or round. Floats are used only to place and paint things.

### Proved

These proofs are about the rules and the opponent. That a press on the page reaches the right rule, and that the answer is saved and shown in the right place, is only tested.

For every tray and move:

- Mixing conserves ink and water exactly, and a pour adds one measure of the player's own.
- A pour is allowed just when its dish has room, and a mix just when it joins two pools that have room.
- A move reaches every dish that's joined to it, and no other, and joined dishes stay joined. A pool is shared evenly among just the dishes that are in it.
- No move changes a sealed dish.
- A dish favors Black just when it has more ink than water, Clear just when it has less, and neither side when it equals the reference.
- A side's score is the number of full dishes on its side of the reference. It wins just when all are sealed and it has more. An odd number of dishes can't end in a draw.
- No game can go on forever.
- The mixes that are picked for a red number are just those that tip the most dishes, if that's two or more. The number is how many they tip.

For every game, even one from a damaged save. After a swap, a person's moves are those of the side that they now hold.

- Its tray is what its moves lead to, up to the first that the rules refuse.
- That tray holds exactly what was dealt and poured, and a dish that was sealed at any point is still as it was.
- A move that's allowed and in turn is made, and any other changes nothing. Taking back returns to the very tray of a person's last move.
- Outside a match, it counts as under way just when it's unfinished and a person has moved in it. That's when New game is to warn.
- A swap is allowed just on a person's turn against an opponent, in an unfinished game that's neither a study nor game 2 of a match.
- A swap gives the same opponent the side that's to move. It changes no dish, no move that was made, and not which side is to move. A game or match that was under way still is.
- Its save reads back as the same game.

For every match:

- Only a finished game 1 has a return game. That starts from exactly the tray that game 1 did, with no moves, and with the same opponent and the sides changed.
- No move, take back or swap in game 2 alters game 1, or returns to it.
- A player's total is exactly the dishes sealed for the side that they last held in game 1, plus those sealed for the other side in game 2. They take the match just when game 2 is finished and their total is the higher.
- A player can't be caught just when game 2 is unfinished and they lead by more than its unsealed dishes. However that game is then played out, they win the match.
- It counts as under way from a person's first move in game 1 until game 2 is finished.
- If its save can be read, game 2 is dropped just when damage has left game 1 unfinished. That repair leaves a single game as it was, and never makes a study part of a match.

For the opponent, whether it plays for a win or for dishes:

- Its search ends, and gives an allowed move unless the tray is finished.
- It counts each sealed dish in full for its true owner, however narrow the lead, and for nobody at the reference. It guesses at the unsealed ones.
- When it plays for a win, it rates a win above any unfinished tray, and a loss below. When it plays for dishes, a finished tray counts for its dishes and nothing more.
- By that count, no allowed move is better than the one it picks, as far as it looks. The Novice looks one move ahead, the Student two and the Master at least two. This holds for up to 600 dishes and channels, and the largest tray has 61.
- In one game, the Student never misses a move that wins at once or after any reply.
- The Master looks two moves further at a time, up to 24, and stops sooner only when its allowance of trays to try runs out. How far that allowance takes it is only tested.
- The page plays a move for the opponent only if it came back from asking the chosen opponent about that very game. That the question reaches the search unchanged is only tested.

For the canvas, a label is written with the exact shade of the pool that it's given, and the size of the lead. A seal is written with the exact shade and the true owner. A label's color, which shows whose lead it is, is only tested.

### Where the proofs stop

These are only tested:

- **The first tray.** The proofs start from whatever was dealt. saves.tests pins two seeds of each size, every study, the channels' numbers, one whole saved game and the form of a saved match, since a change to any of them would change people's saves.
- **What reaches the canvas.** Tests check that each dish is handed its own pool, read back the labels, seals, tags and red numbers, and look at the pixels of the rims, labels and seals. They also check that the picture comes back after the browser wipes it, and outlasts a damaged save. The shapes of the letters are checked only by eye.
- **The way to the search and back,** which is through a worker. It's tested for each opponent and for hints, on a tray where all three differ, and for each opponent when no worker can be loaded. A script holds the worker back, and times a reply and a hint. It's also tested that the opponent plays for dishes in both games of a match, and only there. Six whole games pin the opponents' moves in one game to what they were before matches.
- **How well the opponent plays.** Its guess at an unsealed pool is proved only to favor the side that leads there. The Master, which also gives the hints, stops after a fixed number of trays, so it can be wrong. That the number is enough to see further than the Student is tested on the studies, on an ending each of the Star and the Pond, and on the first moves of every size of tray. Playing for dishes, it's tested to get as many from the Blossom's endings as can be had.
- **That each study has just one winning first move,** by a search of every dish and channel. Along every line of a study, no hint throws away a win, and the Master forgives no mistake.
- **A phone's screen.** Tests measure the layout at five sideways sizes, from 568 by 320 to 932 by 430, for one game and for a match. They also measure New game, the six buttons at 667 by 375 and 360 by 740, and the letters and targets on every tray. A script checks the tray's size, and that each of the Pond's moves can be scrolled to and pressed, in 121 windows from 320 by 60 up. They use Chromium's fonts, and no real phone. On a touch screen the buttons are taller, and may need a scroll where a test finds that they fit.
- **The keys,** including that Enter and Space play a move however it came to be on show. Scripts press real keys after 200 runs of steps that are drawn at random. They also check that Tab can leave a hint, that a held key swaps once, and that no key is taken from the browser while Alt, Ctrl or Meta is held.
- **That the arrows reach every move,** on each tray and study, with gates taken away at random and at each turn of 27 random games.
- **Forced colors.** A script compares pictures of every tile and both scores, in Chromium's own light and dark colors.
- **A swap on the page:** its button and key, the names, the opponent's reply, the ending, and that a hint or a first tap lapses.
- **The rest of the page:** mouse and touch, setting up a game and its warning, the browser's storage, opening a damaged save, two tabs, its words, the scores and totals beside each name, and the count of leaning dishes.

Tests also compare the rules with a model in which the liquid flows from dish to dish, whole matches, swaps included, with a plain tally, and the search with a plain one of their own.

The search is proved not to panic, short of running out of stack or memory. The other proofs are about calls that return. That a first tray's channels lie among its dishes is checked at run time, and so are the indexes that the views and the painting use. The proofs about the page rest on Stet's experimental model of pages.

## The code

It's all in site/src, apart from the scripts in test/, which drive the built site in ways that a page test can't.

| Files | What they hold |
|-|-|
| fraction, pool, tray, turn | The rules and their claims |
| search, best_play | The opponent, and what its claims mean by a best move |
| layout, deal, study, game | The trays, and a game as its list of moves |
| standings | A match's totals and its winner |
| proofs/ | The lemmas behind the claims |
| session, aim | The page's state |
| board, paint/ | The canvas |
| words, match_words | What's said about dishes, moves and matches |
| app, targets, panel, prompt, controls, new_game, studies, help | The views |

It uses Stet's look, icons, dialog and shortcuts, and extra/perlin for the clouds. It leaves out extra/undo, since the saved list of moves is already the history, and outlasts a reload.
