// The tower at each hour of the evening, side by side.
import browser
import ../art/scene { Scene }
import ../play/coach
import ../play/game
import ../play/keyboard
import ../play/pointer
import ../play/viewport
import ./easel
import ./hour_tabs { HourTabs }

// A screen that's 740 pixels high has room for this much canvas, with a little to spare.
const tallest_on_a_phone = 400

pub view Panorama() {
  <div
    class="panorama"
    role="application"
    aria-label="The tower. Use the arrow keys to explore it."
    tabindex="0"
    on.keydown={keyboard.press_on_tower(event)}
    on.pointerdown={keyboard.hide_cursor()}
    on.blur={keyboard.hide_cursor()}
  >
    <p class="cursor sr-only" aria-live="polite">
      if keyboard.cursor is not none { {keyboard.describe_cursor()} }
    </p>
    <div class="trial" class.under-tabs={viewport.shows_one_hour} role="status">
      if game.is_in_trial {
        <p>"Trial · Supposition: {coach.supposition else "your next mark"}"</p>
      }
    </div>
    if viewport.shows_one_hour {
      <HourTabs on.keydown={keyboard.press_on_tower(event)} on.blur={keyboard.hide_cursor()}>
        <Tower hour={viewport.hour} key={viewport.hour}/>
      </HourTabs>
    } else {
      for hour in 0..game.hours.size { <Tower hour={hour}/> }
    }
  </div>
}

view Tower(hour: Int) {
  live totals = game.puzzle.clues.views[hour].totals.map(it => "{it}").join(", ")

  <figure style.min-height="{min(game.grid.floors * 38 + 130, tallest_on_a_phone)}px">
    if not viewport.shows_one_hour { <figcaption>{game.hours[hour].label}</figcaption> }
    <canvas
      role="img"
      aria-label="{game.hours[hour].label}. Lit windows on each floor, from the top: {@totals}"
      on.mount={await attach(element, hour)}
      on.pointerdown={pointer.press(event, hour)}
      on.pointermove={pointer.move(event)}
      on.pointerup={pointer.release(event)}
      on.pointercancel={pointer.cancel()}
      on.pointerleave={pointer.leave()}
      on.contextmenu={event.prevent_default()}
    ></canvas>
  </figure>
}

fn attach(canvas: HTMLCanvasElement, hour: Int) {
  // A canvas that has gone will never hear the pointer let go.
  on_exit(() => pointer.cancel())

  // The canvas can fill a short screen, so a finger scrolls the page unless it's drawing.
  canvas.on_touchmove(touch => if pointer.is_held { touch.prevent_default() }, passive: false)

  await easel.keep_painted(
    canvas,
    () => scene_at(hour),
    (pen, frame, scene) => scene.paint(pen, frame),
  )
}

fn scene_at(hour: Int) -> Scene {
  Scene {
    address: game.address,
    lighting: pointer.preview,
    tentative: pointer.tentative,
    hour,
    hovered: pointer.hovered,
    cursor: if hour == viewport.hour { keyboard.cursor } else { none },
    advice: coach.current,
    is_alone: viewport.shows_one_hour,
  }
}
