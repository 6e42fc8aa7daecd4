// The dialog that explains the game.
import widgets/shortcuts
import ../play/keyboard
import ./modal { Modal }

pub view Help(on.close) {
  <Modal title="How to play" on.close={on.close()}>
    <p class="lead">
      "You're watching one tower at several hours of the evening. Draw the walls between its apartments, and work out every window in the mist. Then you'll meet the neighbors."
    </p>
    <Rules/>
    <Moves/>
    <Supposing/>
    <Keys/>
  </Modal>
}

view Rules() {
  <h3>"What you know"</h3>
  <ul>
    <li>"At any hour, an apartment is " <b>"all lit or all dark."</b></li>
    <li>"It is all in one piece, and spans " <b>"two floors at most."</b></li>
    <li>"The " <b>"list of sizes"</b> " gives every apartment's number of windows."</li>
    <li>"A floor's " <b>"circle"</b> " counts its lit windows, including those in the mist."</li>
    <li>
      <b>"Matching lights prove nothing."</b>
      " In every tower, some neighbors keep the very same hours."
    </li>
    <li>
      <b>"A tick isn't a verdict."</b>
      " A room that you wall in turns green, and ticks its size off the list, if it could fit: the size is free, it spans two floors at most, and its lights match so far. It may still be parts of several apartments."
    </li>
  </ul>
}

view Moves() {
  <h3>"What you can do"</h3>
  <ul>
    <li>
      <b class="wall">"Wall."</b>
      " Tap the bricks between two windows, or drag along them. Go over a wall again to rub it out."
    </li>
    <li>
      <b class="lamp">"Light."</b>
      " Tap a misted window for lit, again for dark, and again to clear it. Tap a circle to fill a floor that has no choice left."
    </li>
    <li>
      <b class="tie">"Link."</b>
      " Drag from window to window when you're sure they share a home. Links are optional, but they fill in lights for you."
    </li>
    <li>
      <b>"A green room fills itself in."</b>
      " When one of its windows is known, its misted ones show the same light, and wear a small house. These count toward a win, but aren't marks, and go when the green does. They may be wrong if the room is, so hints don't rely on them."
    </li>
  </ul>
  <p>
    "Every tower has one answer, and you never have to guess. On a small screen, the dots on a window show its light at each hour."
  </p>
}

view Supposing() {
  <h3>"Supposing"</h3>
  <p>
    <b>"Suppose"</b>
    " starts a trial, where walls and links are zigzags and lights are hatched. Its oldest mark is the supposition. "
    <b>"Keep"</b>
    " makes its marks ordinary, and "
    <b>"Take back"</b>
    " removes them all. If a supposition leads to a broken rule, its opposite is true. Owl Court can't be solved without this."
  </p>
  <p>
    "For example, at 1 Lantern Lane, suppose a wall between 4A and 4B. At 8 pm, 3A is lit and 4A is dark, so 4A would be alone, and the list has no 1. Press Hint and then "
    <b>"Rule it out"</b>
    ", and the wall becomes a link."
  </p>
}

view Keys() {
  <details>
    <summary>"Keyboard"</summary>
    <p>
      "Tab to the tower, and move with the arrow keys. W, A, S and D draw a wall on that side, Shift with an arrow links, Space switches a light, and 1 to 4 pick the hour."
    </p>
    <shortcuts.Sheet commands={keyboard.commands}/>
  </details>
}
