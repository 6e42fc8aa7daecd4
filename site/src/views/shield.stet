// A click that uncovers a tower may be half of a double click. This covers the spot for a moment,
// so that the other half lands on nothing.
import ../play/game

const lifetime = 500ms
const radius_in_pixels = 40

var spot: (F64, F64)? = none

pub fn raise(click: PointerEvent) { @spot = (click.client_x, click.client_y) }

// The time starts again once the tower is built, since that can take longer than a double click.
task lower {
  run while @spot is not none
  restart on @spot, game.address

  await sleep(lifetime)
  @spot = none
}

pub view Shield() {
  if @spot is some((x, y)) {
    // A press here doesn't move the focus, or become a click if the shield goes before it ends.
    <div
      class="shield"
      style.left="{x}px"
      style.top="{y}px"
      style.width="{2 * radius_in_pixels}px"
      style.height="{2 * radius_in_pixels}px"
      on.mousedown={event.prevent_default()}
      on.touchstart={event.prevent_default()}
    ></div>
  }
}
