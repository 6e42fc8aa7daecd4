# Reviews

## 2027-01-08, of 8f4d6e4

One small bug, in the layout on a phone. No wrong hint, wrong win or panic was found.

### What was tried

- The released page in Chromium, by mouse, keys and emulated touch, from 360 to 1280 pixels wide: the ticket's cases 1 and 4 to 7, Undo after "Start over" and "Solve it again", Back, keys behind a dialog, and drags that leave the canvas.
- Two tabs sharing a trial, storage that's full or blocked, a save cut short, and a killed browser.
- The rules and hints, through a caller that isn't committed. Hints finished 1,200 towers on each street in four ways each, such as from rooms walled in without links. Another 500 on each street took 250 random moves, right and wrong, in and out of trials. Hints never ran out or went in circles, and every save came back the same. With right marks, there was no warning, no tap on a total made a wrong mark, and Compare never split an apartment.
- A search of every Nocturne tower for a long hint. The longest found has 461 letters, and fits at 360 by 740.

### Bugs

**1. On a touch screen, a long address pushes "How to play" off the edge.**

- **Input.** Open `?at=1000-gloaming` at 360 by 740, as a phone with touch. In Chromium, that's `Emulation.setDeviceMetricsOverride` with `mobile: true`, and `Emulation.setTouchEmulationEnabled`.
- **Right answer.** The whole button shows. README.md says that at 360 by 740 "all the buttons are wholly in view on every street".
- **What it did.** The button runs from 340 to 383.5 pixels, so over half of it is cut off, and the page is 385 pixels wide. On Gloaming Avenue, it sticks out by 6 pixels at number 10, by 15 at 100, and by 24 at 1000 and 9999. On Nocturne Heights, it's 3, 12 and 21, and 9999 is also cut off at 375 wide. Numbers 1 and 8 fit, as do the other streets, and so does every one of these with a mouse.

### For the owner to decide

None of these breaks a stated rule.

1. **Hint brings back the chore of copying lights.** This is README.md's second open question. At 1 Lantern Lane, wall in floor 1; 4D and 3D; and 3A and 2A. The next five hints only offer lights that those rooms already show, and each has to be taken to reach the next. On Nocturne Heights, starting with about a third of the apartments walled in, 23 of 72 hints on average added no wall, link or light to the screen. One tower had 34 such hints in a row.
2. **"Rule it out" can rule out a right mark, and doesn't say that it trusts the earlier ones.** At 1 Lantern Lane, draw a wall between 4A and 4B, which is wrong and brings no warning. Press Suppose, and draw the wall between 4C and 4D, which is right. Hint says "No apartment left on the list can hold 4A. The supposition can be ruled out", and taking that offer makes a wrong ordinary link. Compare adds "if your marks are right" in such a case.
3. **A green room can plainly contradict a total, and nothing says so.** This is the first open question. At 1097 Lantern Lane, wall in 2A, 2B, 1A and 1B. All six room lights are wrong, and come off the count of mist. At 6 pm, floor 1 shows four dark windows beside a gold 2, with no warning.
4. **On a phone held sideways, a win scrolls the reveal away.** Solve 1 Lantern Lane at 740 by 360. The page jumps down to the directory, and the front comes off with only floor 1 in view.
5. **Both limits on saving are real.** A browser that was killed two seconds after a move lost that move, and kept one from ten seconds before the kill. Two tabs on different towers lost a move whenever they saved at the same instant, and never when they were 30 ms apart.
