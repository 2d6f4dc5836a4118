# Reviews

## 2027-01-08, at 70ff26f, after Swap sides

**No bug was found.** All of this was tried on the built site, in Chromium, with real keys, clicks and touches. P is the ticket's position: the Blossom, seed 42, after E, B, C, B, D, E.

- **The rules.** About 1,100 random steps in 35 games and matches, on every size of tray, with swaps, take backs and reloads. After each step, the dishes, scores, totals, names and buttons agreed with a separate model in exact fractions.
- **A whole Pond game** against the Master, swapping at every turn. No reply took over 1.3 s. Following the hints with Enter solves all six studies.
- **Doing things twice.** Double clicks or taps on Swap sides, Play again, New game and Studies, held Enter and Space, 25 hints in a row, S with each modifier, and S and then U before the reply.
- **Saves.** Two tabs that both press S, leaving the page while the opponent thinks, storage that's full or refused, and saves that are cut short, hold a refused move or have lost the end of game 1.
- **Screens.** 23 window sizes, before and after a swap. At 136 phone sizes, the tray, scores, prompt and buttons end no lower than they did before there was a sixth button.

### For the owner to decide

1. **A late swap wins game 1 of a match, and gives you the same side twice.** On the Blossom, seed 0, play Black against the Master through A, D, B, D, B, E, G, E, G, C, C, E, and trail 2 to 4. Swap, and the Master's last pour ends the game with "You have beaten the Master." Game 2 opens at "You 5, Master 2", and you have Black again. The README allows it, but a match is there to even out the sides. Should a match refuse every swap?
2. **Swap sides is refused in game 2,** even on your turn against an opponent. The README says why. The ticket doesn't mention matches.
3. **Enter can play a move other than the one on show.** In P between friends, put the focus on A, and then move the mouse to G. The prompt says "Grind ink into G", but Enter pours into A, and seals it for Clear. The README promises only that Enter plays a hint that's on show, and Take back undoes it.
4. **A study ends a game or a match in one press.** Its list says so in the same plain sentence whether or not anything is at stake, while New game shows a red warning. Nothing brings the game back.

### Small things, which lose nothing

- With touch, buttons are 44 pixels tall, so at 667 by 375 the second row runs 10 pixels off the screen. The README allows a scroll there. But the test "sideways at 667 by 375, every button shows without scrolling" passes, so it isn't measuring what a phone shows.
- A hint lapses for good only in the tab that swaps. In P against the Student, ask for a hint in one tab. In another, swap, take back after the reply, and swap again. The first tab's hint comes back, and is still right.
- `the_last_seal_is_never_wasted` is true, but says nothing. When one move can finish a tray, one pool is left with room for one measure, so every allowed move leads to the same tray.
