// The tower at each hour of the evening, side by side.
import browser
import ../art/scene { Scene }
import ../play/coach
import ../play/game
import ../play/pointer
import ./easel

pub view Panorama() {
  <div class="panorama">
    for hour, time in game.hours key hour {
      <figure>
        <figcaption>{time.label}</figcaption>
        <canvas
          role="img"
          aria-label="The tower at {time.label}"
          on.mount={await paint(element, hour)}
          on.pointerdown={pointer.press(event, hour)}
          on.pointermove={pointer.move(event)}
          on.pointerup={pointer.release(event)}
          on.pointercancel={pointer.cancel()}
          on.pointerleave={pointer.leave()}
          on.contextmenu={event.prevent_default()}
        ></canvas>
      </figure>
    }
  </div>
}

fn paint(canvas: HTMLCanvasElement, hour: Int) {
  await easel.keep_painted(
    canvas,
    () => scene_at(hour),
    (pen, frame, scene) => scene.paint(pen, frame.width, frame.height, frame.seconds),
  )
}

fn scene_at(hour: Int) -> Scene {
  Scene {
    address: game.address,
    board: pointer.preview,
    hour,
    hovered: pointer.hovered,
    advice: coach.current,
  }
}
