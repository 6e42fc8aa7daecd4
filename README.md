# Whose Windows Are Those

A logic puzzle on a 2D canvas. You see one tower at several hours of the evening, partly hidden by mist. From which windows are lit, each floor's total and a list of apartment sizes, you work out where the walls are. Solve it, and the front comes off to show who lives there.

    stet run --watch    # serves the page
    stet test           # needs Node 22.15 or later, and Chromium
    stet release        # writes the site to site/dist

It's written in Stet, whose pages are experimental. It has only been tried in Chromium.

## How to play

- **Walls.** Tap the bricks between two windows, or drag along them. Go over a wall again to rub it out.
- **Lights.** Tap a misted window for lit, again for dark, and again to clear it. Tap a floor's total to fill that floor, when the total leaves no choice.
- **Links.** Drag from window to window to note that they share an apartment. Links are optional, but linked windows share their lights at every hour.
- **Hint** explains the next step, and **Compare** looks for an hour that separates any two windows.

A right click darkens a window or links a gap, and "How to play" lists the keys. A narrow screen shows one hour at a time, with dots on each window for the whole evening.

There are four streets, from gentle to hard. A tower is built from its address, so a link such as `?at=3-vesper` gives a friend the same one. The largest can take a second or so to open. Progress is kept in the browser.

## The rules it keeps

1. Each apartment is connected, spans at most two floors, and is all lit or all dark in any view.
2. The sizes match the list exactly, and every view meets its floor totals.
3. Matching lights alone are never offered as proof that two windows belong together. Every tower has neighbors who keep the same hours.
4. Every tower has one answer, which can be reached without guessing.

A tower is solved when the walls enclose the apartments and every view is complete. A stub of wall that encloses nothing doesn't matter. A size is ticked off when a room *could* be that apartment, which doesn't say that it's right.

Hints have rules of their own:

- A wrong mark is pointed out first. Otherwise a hint depends only on the clues and the marks.
- A hint takes windows for one apartment only if they're linked, or the list of sizes forces it. An unlinked room counts as one when there are as many rooms as sizes, or when no smaller sizes left on the list add up to its size. A hint that may rest on such a room starts with that reason.
- Nobody is asked to link such a room, so someone who has drawn every wall is never asked to link. In any other room, a hint may offer links.
- Any other unlinked room doesn't count as found, even if it's right and has ticked off a size. A hint that draws walls or links from the list names those rooms.

Links and saved marks name only an address, so a change to the generator, or to what the solver can deduce, changes the towers under them. The tests pin 36 towers on each street, and `slow/every_tower.stet` pins all 39,996. Run that after any change to rules/ or logic/, as its first lines say.

## What's proved

- The check of an answer accepts exactly those that keep rules 1 and 2, put every window in one apartment, and agree with what was seen. The same check decides a win, and is run on every tower as it's built.
- The room or linked group that's found around a window has every window that can be reached from it, and no other.
- No mark can change a window that's in plain view.
- The search for a separating hour finds one exactly when the board shows one window lit and the other dark. If the board's lights are right, it never separates two windows of one apartment.
- When a total fills in all the rest of a floor, every answer that fits the board's lights has those lights too.
- No deduction from lights or totals makes a link. Only one from the list of sizes can, and one that compares shapes only links windows that are together in all of those shapes.
- If any of a board's listed marks is wrong, the hint is about a wrong one. A right mark is never called a mistake.
- Two towers give the same hint for the same clues and marks, if no listed mark is wrong in either. The code that puts a hint into words is never given the answer.
- Recording a move never takes a tower off the solved list.

## What's only tested

- That the other deductions are sound, including that the solver considers every possible shape and keeps the right sizes on the list. Its marks are compared with a brute-force search, on random small towers.
- Rule 4. The generator keeps only towers that the solver finishes. For six towers on each street, the brute-force search confirms the single answer, and hints alone finish them from several half-drawn boards.
- That a room which a hint takes for one apartment has to be one, and that the hint says why. On random small towers, such rooms are compared with every floor plan that fits the list and the marks, and hints with every answer.
- That someone who has drawn every wall is offered only lights.
- Which windows are neighbors or share a floor, which the proofs take as given.
- Collecting a board's rooms into an answer, listing its marks, sharing lights along links, and the words of hints and stories.
- All that's on the page: gestures, keys, saving, and the canvases, whose pixels the tests read back. The text for screen readers hasn't been tried with one.

## The code

| In site/src | What it has |
|-|-|
| rules/ | The grid, the rules, the board of marks, and judging it |
| logic/ | The solver, the hints and the generator |
| play/ | Gestures, advice, households, saving and the page's state |
| art/ | Everything that's painted on a canvas |
| views/ | The markup and its styles |

It uses Stet's look, icons, dialog, tabs, tooltips, shortcuts and extra/undo. It leaves out toasts, since advice has to stay up while it's followed; menus, since the towers are laid out as streets in a dialog; and extra/zoomable and extra/gestures, since a tower is fitted to the screen and a drag has to draw.
