# Reviews

## 2027-01-08, of 8f4d6e4

One small bug, in the layout on a phone. No wrong hint, wrong win or panic was found.

### What was tried

- The released page in Chromium, by mouse, keys and emulated touch, from 360 to 1280 pixels wide: the ticket's cases 1 and 4 to 7, Undo after "Start over" and "Solve it again", Back, keys behind a dialog, and drags that leave the canvas.
- Two tabs sharing a trial, storage that's full or blocked, a save cut short, and a killed browser.
- The rules and hints, through a caller that isn't committed. Hints finished 1,200 towers on each street in four ways each, such as from rooms walled in without links. Another 500 on each street took 250 random moves, right and wrong, in and out of trials. Hints never ran out or went in circles, and every save came back the same. With right marks, there was no warning, no tap on a total made a wrong mark, and Compare never split an apartment.
- A search of every Nocturne tower for a long hint. The longest found has 461 letters, and fits at 360 by 740.

### Bugs

**1. On a touch screen, a long address pushes "How to play" off the edge.**

- **Input.** Open `?at=1000-gloaming` at 360 by 740, as a phone with touch. In Chromium, that's `Emulation.setDeviceMetricsOverride` with `mobile: true`, and `Emulation.setTouchEmulationEnabled`.
- **Right answer.** The whole button shows. README.md says that at 360 by 740 "all the buttons are wholly in view on every street".
- **What it did.** The button runs from 340 to 383.5 pixels, so over half of it is cut off, and the page is 385 pixels wide. On Gloaming Avenue, it sticks out by 6 pixels at number 10, by 15 at 100, and by 24 at 1000 and 9999. On Nocturne Heights, it's 3, 12 and 21, and 9999 is also cut off at 375 wide. Numbers 1 and 8 fit, as do the other streets, and so does every one of these with a mouse.

### For the owner to decide

None of these breaks a stated rule.

1. **Hint brings back the chore of copying lights.** This is README.md's second open question. At 1 Lantern Lane, wall in floor 1; 4D and 3D; and 3A and 2A. The next five hints only offer lights that those rooms already show, and each has to be taken to reach the next. On Nocturne Heights, starting with about a third of the apartments walled in, 23 of 72 hints on average added no wall, link or light to the screen. One tower had 34 such hints in a row.
2. **"Rule it out" can rule out a right mark, and doesn't say that it trusts the earlier ones.** At 1 Lantern Lane, draw a wall between 4A and 4B, which is wrong and brings no warning. Press Suppose, and draw the wall between 4C and 4D, which is right. Hint says "No apartment left on the list can hold 4A. The supposition can be ruled out", and taking that offer makes a wrong ordinary link. Compare adds "if your marks are right" in such a case.
3. **A green room can plainly contradict a total, and nothing says so.** This is the first open question. At 1097 Lantern Lane, wall in 2A, 2B, 1A and 1B. All six room lights are wrong, and come off the count of mist. At 6 pm, floor 1 shows four dark windows beside a gold 2, with no warning.
4. **On a phone held sideways, a win scrolls the reveal away.** Solve 1 Lantern Lane at 740 by 360. The page jumps down to the directory, and the front comes off with only floor 1 in view.
5. **Both limits on saving are real.** A browser that was killed two seconds after a move lost that move, and kept one from ten seconds before the kill. Two tabs on different towers lost a move whenever they saved at the same instant, and never when they were 30 ms apart.

## 2027-01-08, of c2e6a71

A second look at the same code, where the first didn't go. Two bugs, in which a press that wasn't meant as a move changes the saved marks. No wrong hint, wrong win or panic was found. The first review's bug is still open.

### What was tried

All in the released page, in Chromium, with emulated input.

- Every mouse button, double clicks and double taps, two fingers, play by keys alone and where the focus goes, and mistyped links.
- Whether a hint's words are true, including the "only" that isn't proved. Hints finished 40 towers on each street, half of them with some rooms walled in first. A separate model checked the lights, totals, rooms, shapes and places named in those 10,455 hints, and found none false. Only 15 were about an "only place". The model took its towers from a native build, so those agree with the page's too.
- Time and memory. With the processor slowed four times, 4377 Owl Court opened in 1.5 seconds, and a hint in a broken trial on Nocturne Heights took under 0.2. Changing the hour 900 times leaked nothing to speak of. A save with 2,000 solved towers and 200 started ones was still quick.
- Tablets, short laptop screens, forced colors, and saves with marks that are off the tower.

### Bugs

**1. A mouse's Back and Forward buttons change the tower under the pointer, and Undo can't mend it.**

- **Input.** At 1280 by 800, open `?at=2-lantern`, and go to 1 Lantern Lane by "Choose a tower". Draw the whole wall between floors 1 and 2, which leaves 9 windows in the mist. With the pointer on the wall between 2B and 1B, press the mouse's Back button. In Chromium, that's `Input.dispatchMouseEvent` with `button: "back"`. Then return by the browser's Forward.
- **Right answer.** The wall is whole, with 9 in the mist. The player only asked to go back a page, and README.md gives a move only to a tap, a drag or a right click.
- **What it did.** That piece of wall is rubbed out and the change is saved. Floor 1 isn't green, 12 are in the mist, and Undo is disabled. The page leaves in the same instant, so the player doesn't see it happen. Over bare bricks, it draws a wall instead: between 4A and 4B, that's a wrong one that brings no warning. The Forward and middle buttons do the same.

**2. A double click in "Choose a tower" makes a mark on the tower that opens.**

- **Input.** At 1280 by 800, with nothing saved, open "Choose a tower" and double-click the middle of 4 Vesper Street.
- **Right answer.** The tower opens empty, and isn't listed as started. README.md says that "merely opening a tower doesn't list it". A double click on "Next tower" does leave the next one alone.
- **What it did.** It opens with 4B marked lit at 8 pm, which is wrong and is saved, and says "Your marks light more than that". A double tap at 360 by 740 draws a wall between 4B and 4C, with no message. Of the 40 towers in the first rows, 12 got a mark by mouse and 9 by touch.

### For the owner to decide

None of these breaks a stated rule.

1. **A pinch on the tower draws instead of zooming.** At 1 Nocturne Heights at 360 by 740, put two fingers on 5C and 5D and spread them. Nothing zooms, and 5A, 5B and 5C are linked, 5A wrongly, with no warning. The same pinch on the message zooms the page. The tower is where the smallest things are.
2. **A new room can take the green from an older one.** At 1 Lantern Lane, wall in 4D and 3D, and then 3A and 2A. Both are right, and green. Now wall in 4A and 4B, which is wrong, and has no 2 left to tick. It turns green, while 3A and 2A lose their green and two room lights. Nothing says that there are three rooms of 2 for a list with two. "How to play" says that a room turns green if "the size is free".
3. **"Start over" appears where "Next tower" was.** That's so at all seven screen sizes tried. If the next tower has marks, a second press on the right end of the button, 0.7 seconds later, wipes them without asking. Undo is the only way back, and it's emptied on leaving the tower.
4. **A bad link or a damaged save is passed over in silence.** `?at=3-Vesper` and `?at=3-vesper.` open 1 Lantern Lane, and the address bar still has the link. One unreadable mark in a save, put there by hand, loses every tower's progress with no notice. The old text stays in storage as `whose-windows.unread`. A test expects both to open the first tower afresh.
