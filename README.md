# Whose Windows Are Those

This is a logic puzzle that you play in a browser. You see the windows of one tower at several hours of the evening, and mist hides some of them. You have to find the walls between the apartments, and decide whether each misted window is lit or dark. Then the front of the tower comes off, to show who lives there.

Every tower keeps these rules:

1. Each apartment is all in one piece, and spans at most two floors. At any hour, it's all lit or all dark.
2. A list gives the size of every apartment, in windows. A circle beside each floor gives its *total*, which is how many of its windows are lit at that hour, including the misted ones.
3. Matching lights are never proof that two windows belong together. Every tower has neighbors who keep the same hours.
4. There's one answer, and you can reach it without guessing.

## Starting it

The page is written in Stet, whose pages are experimental, and it has only been tried in Chromium. With Stet and Node 22.15 or later, run this and open the address that it prints:

    stet run --watch

It opens at 1 Lantern Lane. Click that address to choose another tower, from five streets that run from gentle to fiendish.

## How to play

You solve a tower by making *marks*, which are walls, lights and links.

- To draw a **wall**, tap the bricks between two windows, or drag along them. Go over it again to rub it out.
- To mark a **light**, tap a misted window once for lit, again for dark, and again to clear it. Tapping a total fills in its floor, if that leaves no choice.
- A **link** is your note that two windows share an apartment. Drag from one to the other to make it. Links are optional, but linked windows share their lights at every hour.

A **room** is a set of windows that your walls enclose. When a room could be one of the apartments, it turns green, and its size is ticked off the list. That doesn't mean that it's right.

A green room fills itself in. If one of its windows is known to be lit or dark, its misted ones show the same. These are **room lights**, and each wears a small house.

A **trial** lets you try marks out. Press Suppose to start one, and its first mark is your *supposition*. "Take back" removes the trial's marks, and "Keep" makes them *ordinary*, like those from before the trial. If a supposition leads to a broken rule, you can rule it out, and mark its opposite.

**Hint** explains the next step, and **Compare** looks for an hour that separates any two windows, by showing one lit and the other dark.

A right click darkens a window or makes a link. T supposes, K keeps, B takes back, and M takes what a hint offers. The page's "How to play" lists the other keys.

### An example

This is 1 Lantern Lane, where `#` is lit, `.` is dark and `?` is misted. A window is named by its floor and column, so 4A is at the top left. The list of sizes is 2, 2, 4, 4, 4.

           6 pm            8 pm            10 pm
        A B C D         A B C D         A B C D
    4   # # # # (4)     . . . . (0)     . . . # (1)
    3   ? ? . # (2)     # . ? ? (2)     . . . # (1)
    2   . . ? ? (0)     # # # ? (4)     ? ? . . (0)
    1   # # # # (4)     # # # ? (4)     ? ? # # (4)

1. At 6 pm, floor 1 is all lit, and floor 2's total is 0. Draw a wall all the way between them. Floor 1 turns green, and gets three room lights.
2. At 10 pm, 4D and 3D are lit, and their neighbors are dark. Wall them in. The list has no 1, so they're one apartment, and 3D now shows dark at 8 pm.
3. At 8 pm, floor 3 needs a second lit window, and only 3C is left. Tap 3C once at that hour.
4. Still at 8 pm, 4A, 4B, 4C and 3B are dark, while 3A, 2B and 3C are lit. Wall in the four dark ones.
5. Only one 2 is left on the list, so neither green room of four can be split. The last six windows must be a 2 and a 4, and the only way to cut them so is between 2A and 2B. Draw that wall, and the tower is solved.

The apartments are:

    +---+---+---+---+
    | 4A  4B  4C| 4D|
    +---+   +---+   +
    | 3A| 3B| 3C| 3D|
    +   +---+   +---+
    | 2A| 2B  2C  2D|
    +---+---+---+---+
    | 1A  1B  1C  1D|
    +---+---+---+---+

## What's proved

Stet proves these for every input. No proof says that the code finishes, or never panics.

**Towers and wins**

- Every tower has exactly one answer, and two neighbors in different apartments whom no hour separates.
- The check of an answer accepts exactly those that keep rules 1 and 2, and agree with what's in plain view. It takes for granted that an apartment in one piece can be listed with each window next to an earlier one. It's run on every tower as it's built, and one that failed would stop the page.
- You win exactly when your rooms and lights pass that check. All of the answer's walls and lights, with no wrong mark, always win.

**Marks and lights**

- A mark changes only its own place, and never a window in plain view. A room, or a group of linked windows, has all the windows that it should, and no others.
- Linked windows share a light exactly when the known ones agree. A green room does the same, and fills in nothing else, in whatever order you made your marks.
- Room lights never spoil a complete, right tower, or win with a wrong answer. They can be wrong when every mark is right, but those that totals and warnings rely on can't.
- A circle is red, or a rule is called broken, only if a mark is wrong. While none is, the light that a total leaves for the rest of its floor is right.
- Saving a move leaves other towers' marks alone, never takes a tower off the solved list, and adds one only for a win. A saved list of marks gives the same marks back, and a trial's in order.
- The list for "Choose a tower" has a street's open rows and every tower that's solved or has saved marks, once each and in order, and no others.

**Hints**

- Outside a trial, if any mark is wrong, the hint is about one that is. A right mark is never called a mistake. Apart from that, no hint depends on the hidden answer.
- While your marks are right, so is each step that a hint offers. It would even be right for every answer if the clues had several, so it's never a guess. Its marks are ones that its reason speaks of, and only a reason from the list of sizes can make a link.
- While your marks are right, a room that a hint takes for one apartment is one. Given that, what it says is true of a separating hour, of "only one way to grow", of the shapes that a window's apartment could have, and of how many of a size are still needed. An "only place" is an apartment, but it isn't proved that no other place fits.
- If such rooms have lights to fill in, and there's no trial or wrong mark, the hint offers all of those and nothing else.
- Compare's search finds a separating hour exactly when the lights that it's given show one. If those are right, it never separates two windows of one apartment.

**Trials**

- Starting a trial, marking in it and taking it back all leave the ordinary marks as they were. Keeping it leaves just the marks of both kinds.
- A mark is ruled out, or offered for trying, only if no answer has it together with the ordinary marks. Ruling it out adds just the opposite mark. So if the ordinary marks are right, no offer in a trial adds a wrong one to them.

## What's only tested

- Every address has a tower, and keeps it. The tests pin 36 on each street, and `slow/every_tower.stet` pins all 49,995.
- There's always a next hint, which is the "without guessing" of rule 4, and Owl Court's trials are as many and as short as they should be. That program follows the hints on every tower from no marks. The tests do so on samples, from marks that are right or wrong.
- Only tests check which rooms are green or taken for one apartment, which lights are on trial, and which mark is the supposition. They also check that hints and totals rely on the same room lights, and that the right walls win once room lights can fill in the rest.
- A broken rule is found when there is one, it's the one that's named, and "Rule it out" is offered whenever it should be.
- A hint from a total needs only that total, the lights and the links. Someone who has drawn every wall is offered only lights.
- The words of hints, warnings, comparisons and stories are right, and the longest that hints alone reach fits a phone.
- "Mark it", "Rub it out" and a tap on a total change just the marks that they should.
- Web links and old saves open the right tower, the right rows of a street are open, and a move starts from the latest save.
- The page gives the proved code the right marks, and its presses, keys, Undo, layout and canvases work. All input is emulated, so no real mouse, phone or screen reader has been tried.

The solver, the hints and the broken rules are also compared, on random small towers, with a brute-force search that shares none of their reasoning. How soon a tower opens was only measured by hand: the slowest, 4377 Owl Court, took a second.

## The rules in full

### Rooms and room lights

- A tower is solved when the walls enclose the apartments and no window is left in the mist. A stub of wall that encloses nothing doesn't matter.
- Whether a room is green depends only on the clues and the marks, so a wrong room is ticked just like a right one. While any size is ticked, words beside the list say so at every screen size, and a screen reader is told the same of each ticked size.
- A green room fills in each hour at which one of its windows is in plain view, marked, or given a light by a link. **A room light never replaces any of those, and the same marks always show the same room lights.**
- Room lights come off the count of windows in the mist, and count toward a win, so the last wall can solve a tower. An older save that they complete is listed as solved once it's opened.
- They aren't marks. They aren't saved, take no step of Undo, and go as soon as the room stops being green. Tapping one marks that window like any misted one. A screen reader is told that it's "from its room".
- A green room can be parts of several apartments, so its lights aren't evidence. They never decide which rooms are green, and no hint argues from them. Compare uses them only if no other hour separates the two windows, and says so.
- A room that isn't linked up is *whole* if the list forces it to be one apartment. That's so when there are as many rooms as sizes, or when no smaller sizes left on the list add up to its size. A whole room's lights are *certain*. A hint or a warning that may rest on a whole room starts with that reason.
- A total's circle dims when the lights that show meet it. But only certain room lights can turn it red, raise a warning, or help a tap on it to fill the floor. **So room lights never raise a false alarm, or let a tap on a total make a wrong mark.**

### Hints

- Outside a trial, a wrong mark is pointed out first. Otherwise, a hint depends only on the clues and the marks.
- A hint takes windows for one apartment only if they're linked, or are a whole room. Any other room doesn't count as found, even if it's right and green, and a hint that draws walls or links from the list names those rooms.
- Nobody is asked to link a whole room, so someone who has drawn every wall is never asked to link. In any other room, a hint may offer links, since anything else would give the answer away.
- Outside a trial, one hint offers all the certain room lights and no others, and names each room that has any. Taking it is one move for Undo, and two such hints never come in a row.
- Hints and warnings are clear from their words alone. A hint names exactly the windows of each shape that it shows, in reading order, and with several shapes, the new walls and links that they agree on. "Only one way to grow" names the window to grow into. A room or a linked group is named by one of its windows.
- A hint's offer lapses if another tab has changed the tower since.

### Trials

- Any unsolved tower can have one trial. The oldest of its marks that remains is the supposition, which the page names. A mark that's switched, as from lit to dark, is a new one.
- A trial's walls and links are zigzags. Its lights are hatched, as are those that a link or a room shows only because of it, and a screen reader is told that they're all "on trial". Otherwise they work as usual: they're saved, they make a tower "started", and a win with them counts.
- Ordinary marks can't be changed in a trial, and trying says why. A drag still does the rest of its work, while a tap does nothing.
- "Keep", "Take back" and "Start over" end a trial. **Taking it back leaves exactly the marks that it began with.** Starting or ending one is a single move for Undo and Redo.
- A hint in a trial never uses the hidden answer. It gives a broken rule, or else the next ordinary step as if every mark were right, or else says that nothing more follows. It offers certain room lights for one room and one hour at a time, and does so before it names a rule that only they break.
- The broken rules include a window that no apartment left on the list can hold, and a size with too few places. A room is broken if no sizes left on the list add up to it, or if it has to be one apartment and can't be. One that more walls could mend isn't.
- With a broken rule, the hint offers "Rule it out" if ordinary steps lead to one from just the supposition and the ordinary marks. Otherwise it offers "Take back". Ruling out takes the trial back and makes the opposite mark, in one move. **A mark is ruled out only if no answer could have it together with the ordinary marks.**

### Streets and saving

- A tower is built from its address, so a web link such as `?at=3-vesper` always opens the same one. The largest can take a second or so.
- "Choose a tower" opens a street's next row of eight once the rows before it are solved, and "Next tower" leads to the first unsolved tower in those rows. After them comes every other tower that's solved or has saved marks, once each and in number order. Merely opening a tower doesn't list it, and an unsolved one goes again when it has no marks.
- Owl Court's towers have five floors of five windows, seen at three hours, and open within three seconds. Ordinary steps run out there. Then, if no mark is wrong, Hint names the mark that the fewest hints rule out, and "Try it" starts a trial with it.
- By hints alone from no marks, an Owl Court tower needs at least three such trials. Each reaches its broken rule within eight hints, counting the one that names it, and none needs a trial inside it. **Hints lead to a tower's answer from any marks, if no trial is open.**
- Progress is kept in the browser, and tabs share it, trials included. A move in one tab empties Undo in any other that's on the same tower.

### Presses and the screen

- **A press that's meant to leave the page, choose a tower or zoom never changes a mark.** Only a mouse's left and right buttons make a move, and the others do just what the browser does with them.
- A double click or double tap on an address does just what a single one does. For half a second after the tower opens, the page ignores any press within 40 pixels of the one that chose it. The same goes for closing a dialog, "Next tower" and "Solve it again". On a tower that's already open, two quick taps count as two.
- One finger draws on the tower, zoomed or not, and scrolls the page from the sky beside it. Two fingers zoom, on the tower or off it. They mark nothing, even if the first had begun to draw, and nothing more is drawn until every finger is lifted.
- A narrow screen shows one hour at a time, with dots on each window for the whole evening. A room light's dot is a triangle, or a bar if it's on trial.
- At 360 by 740, by touch or mouse, the windows, the list and all the buttons are wholly in view at every address, in a trial or out. The address can be read in full, on two lines if need be, and the page doesn't scroll sideways. A solved tower's directory of residents may scroll.
- Showing a hint, or starting or ending a trial, never moves the tower. The longest hint can be read in full at 360 pixels wide, in a box that stops short of the windows. With a wider font or enlarged text, one that doesn't fit scrolls inside the box.

## Limits

- With more rooms of a size than the list has, a newer one can take the green from an older one, with no message.
- "Rule it out" trusts the ordinary marks, and the page doesn't say so. If one of them is wrong, it can rule out a right mark.
- A green room that could be split can contradict a total with no warning.
- "Start over" appears where "Next tower" was, and only Undo brings the marks back.
- On a phone on its side, the sizes and buttons are below the screen, and a win scrolls most of the reveal away.
- A bad link opens 1 Lantern Lane, and an unreadable save starts afresh, both with no notice.
- A browser that's killed may lose its last minute, and two tabs that save at the same instant may lose a move.

## Working on the code

    stet test           # needs Chromium
    stet test --scripts # also plays the built site, and needs Python 3
    stet prove          # proves the claims
    stet release        # writes the site to site/dist

Web links and saved marks name only an address, so a change to the generator, or to what the solver can deduce, changes the towers under them. On Owl Court, so does a change to the order of hints, or to what counts as a broken rule. Run `slow/every_tower.stet` after any change to rules/ or logic/, as its first lines say.

| In site/src | What it has |
|-|-|
| rules/ | The grid, the rules, the board of marks, the sheet that adds a trial to it, room lights, and judging a board |
| logic/ | The solver, hints, trials and the generator. leads.stet decides what Hint gives, certain.stet which room lights are certain, and recipe.stet how hard each street is |
| rules/proofs/, logic/proofs/ | Lemmas. Most claims are about each answer that a board `allows`, which is in rules/answers.stet |
| play/ | Presses and keys, households, saving and the page's state. narrator.stet and words/ put advice into words |
| art/ | Everything that's painted on a canvas |
| views/ | The markup and its styles |
| driver.tests, rules/samples.tests | The helpers and sample towers that tests share |

Three boards are worked out from the marks, and each has one name. `linked` adds the lights that links share, `shown` adds room lights to that, and `joined` is `linked` with links all through each whole room.

The page uses Stet's look, icons, dialog, tabs, tooltips, shortcuts and extra/undo. It leaves out toasts, since advice has to stay up while it's followed; menus, since the towers are laid out as streets in a dialog; and extra/zoomable and extra/gestures, since a tower is fitted to the screen and a drag has to draw.
