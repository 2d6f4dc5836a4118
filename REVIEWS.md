# Reviews

## 2027-01-08, at 457d103, a second look

**Three bugs were found,** all in how a person reaches the game. None is in the rules, and none loses a save. Everything was tried on the built site, in Chromium, with screens, touches and color modes emulated. Seeds were set through the save, and P is as in the review below.

### Bugs, worst first

1. **In a small window that's wider than it's tall, the middle of a dish plays a gate.**
   - **Input.** At 360 by 330 with touch, about half of a phone's split screen, open the Pond, seed 1, between friends. Tap the middle of J twice.
   - **Right answer.** "Grind ink into J", as at 360 by 361. The README gives this layout to "any window that's wider than it's tall, up to 1024 by 480", and says that on a small screen "the middle of a dish still means that dish".
   - **What it did.** It previewed "Open J–O", and played it. The tray is 112 pixels across, against 352 at 360 by 361, and its shades are too small to read. The middles of all 19 dishes miss, and so do all 13 on the Star. At 393 by 360, 14 of the Pond's miss.
   - **With a mouse, one click plays it.** On a first visit at 320 by 180, which is 1280 by 720 zoomed to 400%, a click on the middle of G played "Open J–K". The tray is 72 pixels across there, and every dish of the Blossom, the Star and the Pond misses.
2. **In high contrast, New game doesn't show what's chosen.**
   - **Input.** Turn on `forced-colors: active`, as a contrast theme in Windows does. In P against the Student, click New game.
   - **Right answer.** One game, Blossom, Student and Black stand out, as they do in ordinary colors. The README says that the dialog "opens on what's on the table", and Begin can't be undone.
   - **What it did.** All eleven tiles look alike, with no fill, mark or radio button, so you can't see what Begin will start.
3. **Once some gates have gone, the arrows can't reach every dish and gate.**
   - **Input.** On the Pond, seed 1, between friends, play F–G, O, A–D, A, I–M, J, P–S, K–P, K, L, C–F, M, M, I. Put the focus on A, and try to reach the gate B–E with the arrows.
   - **Right answer.** Some run of arrows gets there, since the move is allowed. How to play says "move with the arrows, and play with Enter", and a test asks that they "reach every dish and gate", though only on untouched trays.
   - **What it did.** I pressed each arrow from every dish and gate. Nothing leads to A–E, B–E or B–F from outside those three, and no other move does what B–E does. Tab still reaches them.
   - **It also happens in ordinary play.** In study 4, follow the hints through C–E, D, B, A, A–C, A, and no arrow leads to C, the middle dish. There, a pour into A does the same.

### For the owner to decide

- **A worker that's slow to load holds up the opponent.** With the worker's file held back for 45 s, the Student took 45 s over its reply in P. If the file is refused outright, the page plays without it. Should it stop waiting after a few seconds?

### Tried, and found right

- **What's painted and said.** 851 moves in 24 whole games, on every size of tray, with seeds up to 4294967295 and pools of up to 19 dishes. Each letter, label, seal, red number, leaning count, preview and listed outcome, and the totals of ink and water, agreed with a separate model.
- **The studies.** A separate solver finds just one winning first move in each.
- **Fingers.** 577 taps at random places on three phone screens, with fingers 12 to 60 pixels wide. No first tap played a move.
- **Dialogs.** Double clicks or taps on Begin, Cancel, Close, a study and Back to the tray, at nine sizes. Held Enter and Space on the buttons that open them, and U, S, H and ? while each is open. Dark mode.
- **Interruptions.** Freezing the tab or leaving it while the opponent thinks, coming Back to a save that has changed, and going offline during a game.

## 2027-01-08, at 70ff26f, after Swap sides

**No bug was found.** All of this was tried on the built site, in Chromium, with real keys, clicks and touches. P is the ticket's position: the Blossom, seed 42, after E, B, C, B, D, E.

- **The rules.** About 1,100 random steps in 35 games and matches, on every size of tray, with swaps, take backs and reloads. After each step, the dishes, scores, totals, names and buttons agreed with a separate model in exact fractions.
- **A whole Pond game** against the Master, swapping at every turn. No reply took over 1.3 s. Following the hints with Enter solves all six studies.
- **Doing things twice.** Double clicks or taps on Swap sides, Play again, New game and Studies, held Enter and Space, 25 hints in a row, S with each modifier, and S and then U before the reply.
- **Saves.** Two tabs that both press S, leaving the page while the opponent thinks, storage that's full or refused, and saves that are cut short, hold a refused move or have lost the end of game 1.
- **Screens.** 23 window sizes, before and after a swap. At 136 phone sizes, the tray, scores, prompt and buttons end no lower than they did before there was a sixth button.

### For the owner to decide

1. **A late swap wins game 1 of a match, and gives you the same side twice.** On the Blossom, seed 0, play Black against the Master through A, D, B, D, B, E, G, E, G, C, C, E, and trail 2 to 4. Swap, and the Master's last pour ends the game with "You have beaten the Master." Game 2 opens at "You 5, Master 2", and you have Black again. The README allows it, but a match is there to even out the sides. Should a match refuse every swap?
2. **Swap sides is refused in game 2,** even on your turn against an opponent. The README says why. The ticket doesn't mention matches.
3. **Enter can play a move other than the one on show.** In P between friends, put the focus on A, and then move the mouse to G. The prompt says "Grind ink into G", but Enter pours into A, and seals it for Clear. The README promises only that Enter plays a hint that's on show, and Take back undoes it.
4. **A study ends a game or a match in one press.** Its list says so in the same plain sentence whether or not anything is at stake, while New game shows a red warning. Nothing brings the game back.

### Small things, which lose nothing

- With touch, buttons are 44 pixels tall, so at 667 by 375 the second row runs 10 pixels off the screen. The README allows a scroll there. But the test "sideways at 667 by 375, every button shows without scrolling" passes, so it isn't measuring what a phone shows.
- A hint lapses for good only in the tab that swaps. In P against the Student, ask for a hint in one tab. In another, swap, take back after the reply, and swap again. The first tab's hint comes back, and is still right.
- `the_last_seal_is_never_wasted` is true, but says nothing. When one move can finish a tray, one pool is left with room for one measure, so every allowed move leads to the same tray.
