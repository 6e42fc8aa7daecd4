# Whose Windows Are Those

A logic puzzle on a 2D canvas. You see one tower at several hours of the evening, partly hidden by mist. From which windows are lit, each floor's total and a list of apartment sizes, you work out where the walls are. Solve it, and the front comes off to show who lives there.

    stet run --watch    # serves the page
    stet test           # needs Node 22.15 or later, and Chromium
    stet test --scripts # also plays the built site, and needs Python 3
    stet prove          # proves the claims
    stet release        # writes the site to site/dist

It's written in Stet, whose pages are experimental. It has only been tried in Chromium.

## How to play

- **Walls.** Tap the bricks between two windows, or drag along them. Go over a wall again to rub it out.
- **Lights.** Tap a misted window for lit, again for dark, and again to clear it. Tap a floor's total to fill that floor, when the total leaves no choice.
- **Links.** Drag from window to window to note that they share an apartment. Links are optional, but linked windows share their lights at every hour.
- **Green rooms** fill in their own lights, which wear a small house.
- **Hint** explains the next step, and **Compare** looks for an hour that separates any two windows.
- **Suppose** starts a trial, for trying a mark out. **Keep** makes the trial's marks ordinary, and **Take back** removes them.

A right click darkens a window or links a gap, and "How to play" lists the keys. T supposes, K keeps, B takes back, and M takes whatever a hint offers. A narrow screen shows one hour at a time, with dots on each window for the whole evening. A finger draws on the tower, and scrolls the page from the sky beside it.

There are five streets, from gentle to fiendish. A tower is built from its address, so a link such as `?at=3-vesper` gives a friend the same one. The largest can take a second or so to open.

"Choose a tower" opens a street's next row of eight once the rows before it are solved, and "Next tower" leads to the first unsolved tower in those rows. After them comes every other tower that has saved marks or is solved, once each and in number order. Merely opening a tower doesn't list it, and an unsolved one goes again when it has no marks.

Progress is kept in the browser. Tabs share it, and a move in one empties Undo in any other that's on the same tower. It has two limits: a browser that's killed may lose its last minute, and two tabs that save at the same instant may lose a move.

## The rules it keeps

1. Each apartment is connected, spans at most two floors, and is all lit or all dark in any view.
2. The sizes match the list exactly, and every view meets its floor totals.
3. Matching lights alone are never offered as proof that two windows belong together. Every tower has neighbors who keep the same hours.
4. Every tower has one answer, which can be reached without guessing.

A tower is solved when the walls enclose the apartments and every view is complete. A stub of wall that encloses nothing doesn't matter.

A room turns green, and its size is ticked off, when it *could* be that apartment. That depends only on the clues and the marks, so a wrong room is ticked just like a right one. While any size is ticked, words beside the list say so at every screen size, and a screen reader is told the same of each ticked size.

Hints have rules of their own. Outside a trial:

- A wrong mark is pointed out first. Otherwise a hint depends only on the clues and the marks.
- A hint takes windows for one apartment only if they're linked, or the list of sizes forces it. An unlinked room counts as one when there are as many rooms as sizes, or when no smaller sizes left on the list add up to its size. A hint that may rest on such a room starts with that reason.
- Such a room's lights are certain. One hint offers all of them together, for every such room and at every hour, and names each room that has any. Taking it is one move for Undo, and two such hints never come in a row. A green room that could still be split gives it no light.
- Nobody is asked to link such a room, so someone who has drawn every wall is never asked to link. In any other room, a hint may offer links, even if the room is right, since anything else would give the answer away.
- Any other unlinked room doesn't count as found, even if it's right and has ticked off a size. A hint that draws walls or links from the list names those rooms.
- Hints and warnings are clear from their words alone. A hint names exactly the windows of each shape that it shows, in reading order, and with several shapes, the new walls and links that they agree on. "Only one way to grow" names the window that it grows into. A room or a linked group is named by one of its windows.
- Showing a hint never moves the tower, and the longest can be read in full on a phone 360 pixels wide.

### Presses

**A press that's meant to leave the page, choose a tower or zoom never changes a mark.**

- Only a mouse's left and right buttons make a move. The others do just what the browser does with them.
- A double click or double tap on an address opens that tower just as a single one does. For half a second after it opens, the page ignores any press within 40 pixels of the one that chose it. The same goes for a press that closes a dialog, and for "Next tower" and "Solve it again". On a tower that's already open, two quick taps count as two.
- Two fingers zoom the page, on the tower or off it. They mark nothing, even if the first had begun a stroke, and nothing more is drawn until every finger is lifted. One finger draws on the tower, zoomed or not, and scrolls from the sky.

### Room lights

While a room is green, it fills itself in. At each hour when one of its windows is in plain view, marked, or lit or dark by a link, its windows that have no light yet show the same. An hour with none known stays misted.

- **A room light never replaces a window in plain view, a mark, or a light from a link. The same marks always show the same room lights, in whatever order they were made.**
- They wear a small house, their dots on a narrow screen are triangles, and a screen reader is told "from its room". One that shows only because of a trial is also hatched, has a bar for its dot, and is "on trial".
- They come off the count of windows in the mist, and count toward a win. So the last wall can solve a tower. An older save that they complete is listed as solved once it's opened.
- They aren't marks. They aren't saved, take no step of Undo, and go as soon as the room stops being green. Tapping one marks that window like any misted one.
- They aren't evidence, since a green room may be wrong. They never decide which rooms are green, and no hint argues from them. Compare uses them only if no other hour separates the two windows, and says so.
- A green room can be parts of several apartments, so its lights can be wrong when every mark is right. **They never raise a false alarm, or let a tap on a total make a wrong mark.**
- So a total's circle dims when the lights that show meet it. But they only turn it red, raise a warning or help a tap on it to fill the floor if the list makes their room one apartment, as it would for a hint. Such a warning starts with that reason. A hint in a trial offers to mark those lights before it names that broken rule.

### Trials

- Any unsolved tower can have one trial. Its walls and links are zigzags, and its lights are hatched, as are those that links share because of it. A screen reader is told that they're "on trial". Otherwise they work as usual. The oldest that remains is its *supposition*, which the page names. A mark that's switched, as from lit to dark, is a new one.
- Ordinary marks can't be changed in a trial, and trying says why. A drag still does the rest of its work, while a tap that would change one does nothing.
- "Keep", "Take back" and "Start over" end it. **Taking it back leaves exactly the board that it began with.** Starting or ending one is a single move for Undo and Redo.
- It's saved and shared between tabs. Its marks make a tower "started", and a win in it counts. A hint's offer lapses if another tab has changed the tower since.
- A hint in a trial never uses the hidden answer. It gives a broken rule, or else the next ordinary step as if every mark were right, or else says that nothing more follows. It offers certain room lights for one room and one hour at a time.
- The broken rules include a window that no apartment left on the list can hold, and a size with too few places. A room that more walls could still mend isn't broken. It's broken if no sizes left on the list add up to it, or if it has to be one apartment and can't be.
- With a broken rule, the hint offers "Rule it out" if the supposition and the ordinary marks alone lead to one by ordinary steps, and otherwise "Take back". Ruling out takes the trial back and makes the opposite mark, in one move. **A mark is ruled out only if no answer could have it together with the ordinary marks.**

### Owl Court

Its towers have five floors of five windows, seen at three hours, and open within three seconds. Ordinary steps run out there. Then, if no mark is wrong, Hint names the mark that the fewest hints rule out, and "Try it" starts a trial with it.

By hints alone from an empty board, every tower needs at least three such trials. Each reaches its broken rule within eight hints, counting the one that names it, and none needs a trial inside it. **Every tower has one answer, and hints lead to it from any board with no trial open.**

### The screen, and the towers' addresses

At 360 by 740, by touch or mouse, the windows, the list and all the buttons are wholly in view at every address, in a trial or out. The address can be read in full, on two lines if need be, and the page doesn't scroll sideways. Starting or ending a trial never moves the tower. A solved tower's directory may scroll.

Links and saved marks name only an address, so a change to the generator, or to what the solver can deduce, changes the towers under them. On Owl Court, so does a change to the order of hints, or to what counts as a broken rule. The tests pin 36 towers on each street, and `slow/every_tower.stet` pins all 49,995. Run that after any change to rules/ or logic/, as its first lines say.

## What's proved

A *board* is a tower's clues and the player's marks. An answer is *open* on a board if it keeps rules 1 and 2, and agrees with the clues and with every mark. A tower has one answer, so that's open until a mark is wrong, and then none is. The proofs about hints also hold for clues with several answers, where a guess would show.

Two limits apply throughout. No proof says that the code finishes, or never panics. And what's proved of every open answer says nothing once a mark is wrong, as it is in a trial of a wrong supposition.

**Towers**

- The check of an answer accepts exactly those that keep rules 1 and 2, put every window in one apartment, and agree with what was seen. An answer shows that an apartment is connected by listing each window next to an earlier one. That every connected set can be listed so is taken for granted. The check is run on every tower as it's built, and one that failed it would stop the page instead of being shown.
- The tower at every address has exactly one answer, and two neighbors in different apartments whom no hour separates.
- Two windows are neighbors exactly when they're one step apart, across or down. A floor's total counts each of its windows once.

**Boards and wins**

- A mark changes its own gap or window and nothing else, and never a window that's in plain view.
- Every window is in just one room and one linked group, which has all that can be reached from it and nothing more.
- A linked group shares a light exactly when its known windows agree. That never rules an answer out, or hides a wrong mark.
- A board wins exactly when its rooms and lights pass the check of an answer. One that has all of an answer's walls and lights, and no wrong mark, always wins.
- A board's list of marks has just the marks on it, and a board that's restored from that list has the same ones.
- Saving a move never takes a tower off the solved list, adds one only for a win, and leaves other towers' marks alone. It replaces all of this tower's saved marks, so keeping another tab's move depends on reading the latest save first, which is only tested.
- The list for "Choose a tower" has a street's open rows, every tower that's solved or has saved marks, even a trial's, and no others. Each comes once, in number order. Which rows are open, and that the dialog draws that list, are only tested.

**Room lights**

- A green room's known lights never disagree. At each hour when one is known, its windows with no light show the same. No other window is filled in, and no wall or link changes. Which rooms are green is only tested.
- A room light never replaces a window in plain view, a mark, or a light from a link.
- The same marks on a tower show the same room lights, in whatever order they were made.
- Room lights never spoil a complete, right board, and never win with a wrong answer. That the right walls win as soon as each apartment has a known window at each hour is only tested.
- A room light can be wrong when every mark is right, but those that totals and warnings take for certain can't. So a circle is red only if a mark is wrong.
- When a total leaves no choice for the rest of its floor, the light that's worked out for those windows is true of every open answer. That a tap on the total marks just those is only tested.

**Ordinary hints, outside a trial**

- If any wall, link or light on the board is wrong, the hint is about one that is. A right mark is never called a mistake.
- Otherwise, every mark that a hint offers is true of every open answer. So a hint never guesses, and never links two windows that could still be apart, however well their lights match.
- If no mark is wrong, and the rooms that a hint takes for one apartment have lights to fill in, the hint offers all of those and nothing else. Which rooms those are is only tested.
- These parts of a hint's reason are true too, counting a room that has to be one apartment as linked:
  - An hour that separates two windows shows one lit and the other dark.
  - A group with "only one way to grow" has just that one, and no apartment of its size is left to find.
  - The shapes offered for a window include its apartment.
  - An "only place" is an apartment, and the number still needed is right. The proof doesn't say that no other place fits.
- A deduction has only marks that its reason speaks of, such as the wall between the two windows that it separates.
- A room that a hint takes for one apartment is one in every open answer.
- No deduction from lights or totals makes a link. Only one from the list of sizes can.
- Two towers give the same hint for the same clues and marks, if no mark is wrong in either. The code that puts a hint into words is never given the answer.
- The search for a separating hour, which Compare uses, finds one exactly when the board shows one window lit and the other dark. If the lights that it's given are right, it never separates two windows of one apartment.

**Trials**

- Starting a trial, marking in it and taking it back each leave the ordinary marks exactly as they were. So taking it back leaves the board that it began with. Keeping it leaves just the marks of both kinds.
- A trial's marks are never in an ordinary mark's place, or in each other's. A trial that's restored from its list of marks has them in the same order.
- In a trial or out, a warning or a hint says that a rule is broken only if no answer is open. So a room that more walls could mend into an answer is never called broken. That the rule it *names* is the broken one is only tested.
- A hint in a trial is the same whatever the hidden answer, and never points out a mistake. While every mark is right, ordinary or on trial, so is any that it offers.
- A mark is ruled out, or offered for trying, only if no answer has it together with the ordinary marks. Ruling it out ends the trial and adds just the opposite mark.
- If the ordinary marks are all right, no offer that's taken in a trial adds a wrong one to them. If one is already wrong, "Rule it out" can rule out a right mark.
- Outside a trial, a mark is offered for trying only when there's no mistake and no ordinary step. That offer doesn't depend on the hidden answer either.

## What's only tested

- That every address has a tower, and keeps it. The gate pins 36 on each street, and the slow program pins them all.
- That there's always a next hint, which is the "without guessing" of rule 4. The slow program follows the hints on every tower from an empty board. The gate does so on a sample of addresses and on random small towers, from boards with walls, links and lights that are right or wrong. On Owl Court, this includes that there's always a mark to try.
- That an Owl Court tower needs three or more trials, of at most eight hints each. The slow program checks every tower, and the gate 41 of them. How soon one opens was measured by hand: the slowest to build, 4377 Owl Court, took a second in Chromium.
- That a broken rule is found when there is one, and that "Rule it out" is offered whenever ordinary steps lead to one. The proofs only say that neither is ever wrong.
- Which mark is the supposition once some have been changed, and that a trial's marks work as usual.
- Which room lights are on trial, and which count as certain. That a tower with every room green and no mist is either solved or has a warning.
- That a hint which rests on an unlinked room says so and why, that it names the rooms it doesn't count as found, and that someone who has drawn every wall is offered only lights.
- That the room lights which a hint offers are those that show and that the totals take for certain, and that taking them leaves none for the next hint.
- That a light or a wall which a hint takes from a floor's total needs only that total, the lights and the links. The proof just says that it's right.
- That "Mark it" makes the marks which the hint spoke of, and that "Rub it out" removes the wrong mark and no other.
- Ticking sizes off the list, the warnings about broken rules, and the words of hints, comparisons and stories. The tests read the shapes, and the walls and links that they agree on, back out of a hint's words, and compare them with what it shows.
- That a long hint fits, and moves nothing. Its box rises over the tower's lobby and stops short of the windows. The tests try the longest that hints alone reach at any address, of 458 letters. In a wider font or with enlarged text, one that still doesn't fit scrolls inside the box.
- Reading an address from a link, the form of a save, and showing a solved tower again, or recording an older save's win.
- All that's on the page: gestures, keys, Undo, saving, what's in view on a phone, which board it passes to the proved code, and the canvases, whose pixels the tests read back. The text for screen readers hasn't been tried with one.
- That a press to leave the page, choose a tower or zoom changes no mark. Stet's page tests have no middle, Back or Forward button and can't measure a zoom, so the scripts in test/ try those on the built site. All of that input is emulated, and none has been tried with a real mouse or phone.

Beside the proofs, the solver, the hints and the broken rules are compared with a brute-force search that shares none of their reasoning. It runs on random plans of one to six floors with one to four views, from empty and half-done boards, and confirms the single answer on a sample of addresses.

## The code

| In site/src | What it has |
|-|-|
| rules/ | The grid, the rules, the board of marks, the sheet that adds a trial to it, room lights, and judging a board |
| logic/ | The solver, the hints, trials and the generator. leads.stet decides what Hint gives, and totals.stet which room lights are certain |
| rules/proofs/, logic/proofs/ | Lemmas. An open answer is `allows`, in rules/answers.stet |
| play/ | Gestures, advice, households, saving and the page's state |
| art/ | Everything that's painted on a canvas |
| views/ | The markup and its styles |

It uses Stet's look, icons, dialog, tabs, tooltips, shortcuts and extra/undo. It leaves out toasts, since advice has to stay up while it's followed; menus, since the towers are laid out as streets in a dialog; and extra/zoomable and extra/gestures, since a tower is fitted to the screen and a drag has to draw.
