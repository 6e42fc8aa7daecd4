// The tower at each hour of the evening, side by side.
import browser
import ../art/scene { Scene }
import ../play/game
import ./easel

pub view Panorama() {
  <div class="panorama">
    for hour, time in game.hours key hour {
      <figure>
        <figcaption>{time.label}</figcaption>
        <canvas
          role="img"
          aria-label="The tower at {time.label}"
          on.mount={await paint(element, hour)}
        ></canvas>
      </figure>
    }
  </div>
}

fn paint(canvas: HTMLCanvasElement, hour: Int) {
  await easel.keep_painted(
    canvas,
    () => scene_at(hour),
    (pen, frame, scene) => scene.paint(pen, frame.width, frame.height, frame.seconds),
  )
}

fn scene_at(hour: Int) -> Scene { Scene { address: game.address, board: game.board, hour } }
