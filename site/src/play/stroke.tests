import random
import ../rules/samples { link, marked, small_tower, wall }

fn stroke(path: [(F64, F64)]) -> Stroke {
  places = path.map(((across, down)) => Place { across, down })
  var drawn = Stroke.begin(small_tower().clues.grid, places[0]) else panic("that's off the tower")
  for place in places[1..] { drawn.move_to(place) }
  drawn
}

fn marks_along(path: [(F64, F64)]) -> List<Mark> { stroke(path).marks(marked(small_tower(), [])) }

test "a drag along the brickwork draws walls round corners, however fast it is" {
  expect marks_along([(2.0, -0.1), (2.1, 2.0), (3.0, 1.9)]) == [wall(1, 2), wall(4, 5), wall(5, 8)]
}

test "a wall that starts just past the middle of a gap includes it" {
  expect marks_along([(2.0, 0.6), (2.0, 2.0)]) == [wall(1, 2), wall(4, 5)]
  expect marks_along([(2.0, 0.9), (2.0, 2.0)]) == [wall(4, 5)]
}

test "a drag from a window draws links, but not across a corner" {
  expect marks_along([(0.5, 0.5), (1.5, 0.6), (1.4, 1.5)]) == [link(0, 1), link(1, 4)]
  expect marks_along([(0.5, 0.5), (1.5, 1.5)]).is_empty()
}

test "a drag that starts on a wall rubs out walls, and leaves links" {
  board = marked(small_tower(), [wall(1, 2), link(4, 5), wall(7, 8)])
  rubbed: List<Mark> = [:seam(Gap.between(1, 2), :blank), :seam(Gap.between(7, 8), :blank)]
  expect stroke([(2.0, 0.0), (2.0, 3.0)]).marks(board) == rubbed
}

test "a shaky press is a tap, and one that wanders off isn't" {
  expect stroke([(1.8, 0.5), (1.85, 0.5)]).tapped() == Target.window(1)
  expect stroke([(1.05, 0.4)]).tapped() == Target.gap(Gap.between(0, 1))
  expect stroke([(3.4, 1.5)]).tapped() == Target.total(1)
  expect stroke([(1.5, 0.5), (1.5, -2.0)]).tapped() is none
  expect stroke([(0.5, 0.5), (1.5, 0.5), (0.5, 0.5)]).tapped() is none
}

// A hand that's trying to hold still moves by up to a tenth of a cell each way.
test "a shaky press is a tap on whatever it started on, anywhere on the tower" (seed: u32) {
  var rng = random.new(seed)
  for _ in 0..50 {
    (across, down) = (3.0 * rng.float(), 3.0 * rng.float())
    shakes = List.filled_by(4, _ => (across + shake(edit rng), down + shake(edit rng)))
    pressed = stroke([(across, down)].list() + shakes)
    expect pressed.tapped() == target_at(small_tower().clues.grid, Place { across, down })
    expect pressed.marks(marked(small_tower(), [])).is_empty()
  }
}

fn shake(edit rng: random.Rng) -> F64 { 0.2 * rng.float() - 0.1 }
