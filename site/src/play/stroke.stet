// One press of the pointer. It draws links if it starts on a window, and otherwise walls.
import ../rules/board { Board, Mark, Seam }
import ../rules/grid { Gap, Grid }
import ./moves
import ./target { Place, Target, middle_of, target_at }

// How far from the middle of a gap a line may pass and still mark it, in cells.
const tolerance = 0.36

// How far a hand may slip, in cells, and still be tapping.
const slack = 0.15

pub type Stroke { grid: Grid, start: Place, latest: Place, seam: Seam, gaps: List<Gap> = [] }

pub fn Stroke.begin(grid: Grid, start: Place) -> Stroke? {
  target = try target_at(grid, start)
  Stroke { grid, start, latest: start, seam: if target is :window(_) { :link } else { :wall } }
}

// A quick hand can cross several cells between two events, so the way there is walked in steps.
pub fn Stroke.move_to(edit self, to: Place) {
  if @latest == @start and @start.distance_to(to) < slack { return }
  from = @latest
  steps = (from.distance_to(to) * 20.0).to_int_clamped(1, 1000)
  for step in 1..=steps {
    share = F64(step) / F64(steps)
    @step_to(Place {
      across: from.across + (to.across - from.across) * share,
      down: from.down + (to.down - from.down) * share,
    })
  }
}

fn Stroke.step_to(edit self, place: Place) {
  has_crossed = @nearest_post(place) != @nearest_post(@latest)
  @latest = place
  if not has_crossed { return }
  gap = gap_near(@grid, place, tolerance) else return

  // A wall that starts halfway along a gap includes that gap.
  if @gaps.is_empty() and @seam == :wall and gap_near(@grid, @start, 0.25) is some(first) {
    @gaps.push(first)
  }

  if not @gaps.has(gap) { @gaps.push(gap) }
}

// Links run between the middles of cells, and walls between their corners.
fn Stroke.nearest_post(self, place: Place) -> (Int, Int) {
  shift = if @seam == :wall { 0.5 } else { 0.0 }
  Place { across: place.across + shift, down: place.down + shift }.cell()
}

fn gap_near(grid: Grid, place: Place, reach: F64) -> Gap? {
  grid.gaps().first_where(gap => middle_of(grid, gap).distance_to(place) <= reach)
}

pub fn Stroke.marks(self, board: Board) -> List<Mark> { moves.draw_line(board, @gaps, @seam) }

// A stroke that has drawn nothing, and is back on what it started on, is a tap.
pub fn Stroke.tapped(self) -> Target? {
  target = target_at(@grid, @start)
  is_still_there = target == target_at(@grid, @latest) or @start.distance_to(@latest) < slack
  if @gaps.is_empty() and is_still_there { target } else { none }
}
