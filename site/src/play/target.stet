// What's at a place on the tower.
import ../rules/grid { Gap, Grid }

// A place is measured in cells, from the top left corner of the tower's face.
pub data Place { across: F64, down: F64 }

pub type Target = window(Int) | gap(Gap) | outer_wall | total(floor: Int)

// How far from the middle of its cell a press still counts as being on the glass.
const glass_reach = 0.31

pub fn Place.distance_to(self, other: Place) -> F64 {
  (@across - other.across).hypot(@down - other.down)
}

// The floor and column of the cell that this place is in, which may be off the tower.
pub fn Place.cell(self) -> (Int, Int) {
  (@down.floor().to_int_clamped(-99, 99), @across.floor().to_int_clamped(-99, 99))
}

pub fn middle_of(grid: Grid, gap: Gap) -> Place {
  Place {
    across: F64(grid.column_of(gap.first) + grid.column_of(gap.second) + 1) / 2.0,
    down: F64(grid.floor_of(gap.first) + grid.floor_of(gap.second) + 1) / 2.0,
  }
}

pub fn target_at(grid: Grid, place: Place) -> Target? {
  (floor, column) = place.cell()
  window = grid.window_at(floor, column) else return beside_the_face(grid, place)
  (right, down) = (place.across - F64(column) - 0.5, place.down - F64(floor) - 0.5)
  if max(right.abs(), down.abs()) <= glass_reach { return Target.window(window) }
  neighbor = if right.abs() > down.abs() {
    grid.window_at(floor, if right > 0.0 { column + 1 } else { column - 1 })
  } else {
    grid.window_at(if down > 0.0 { floor + 1 } else { floor - 1 }, column)
  }

  if neighbor is some(other) { Target.gap(Gap.between(window, other)) } else { Target.outer_wall }
}

fn beside_the_face(grid: Grid, place: Place) -> Target? {
  (floor, _) = place.cell()
  past_right = place.across - F64(grid.columns)
  if 0 <= floor < grid.floors and 0.1 < past_right < 0.8 { return Target.total(floor) }
  furthest = max(max(-place.across, past_right), max(-place.down, place.down - F64(grid.floors)))
  if furthest < 0.3 { Target.outer_wall } else { none }
}
