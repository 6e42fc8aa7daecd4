// One deduction: the marks that follow from a board, and why they do.
import ../rules/answers { agrees, allows, home_of, is_among }
import ../rules/board { Board, Mark }
import ../rules/grid { Gap }
import ../rules/puzzle { Answer, Light, are_opposite }
import ../rules/regions { is_region }
import ./leftovers { is_exit, left_to_find }
import ./shapes { covers }

pub type Reason =
  // One window is lit at this hour, and its neighbor is dark.
  | separated(hour: Int, gap: Gap)
  // A floor's total leaves only one light for all of its unknown windows.
  | counted(hour: Int, windows: List<Int>, light: Light)
  // These linked windows are too many for the floor's total to give them the other light.
  | outnumbered(hour: Int, windows: List<Int>, light: Light)
  // These neighbors are a floor's last two unknown windows, and just one of them is lit.
  | one_of_two(hour: Int, gap: Gap)
  // This group's size isn't on the list, and it can only grow through one gap.
  | one_way_out(group: List<Int>, exit: Gap)
  // These are all the apartments of a listed size that could hold this window.
  | few_shapes(window: Int, shapes: List<List<Int>>)
  // The list needs as many apartments of this size as there are places for them.
  | only_place(shape: List<Int>, needed: Int)

pub type Step { pub readonly reason: Reason, pub readonly marks: List<Mark> }
  claim justifies_links(@reason, @marks)
  claim every mark in @marks { is_about(@reason, mark) }

pub fn Step.new(take reason: Reason, take marks: List<Mark>) -> Step {
  proved require justifies_links(reason, marks)
  proved require every mark in marks { is_about(reason, mark) }
  claim identical(result.reason, old reason) and identical(result.marks, old marks)

  Step { reason, marks }
}

// Lights alone never put two windows together. Only an argument from the list of sizes does.
pub spec fn justifies_links(reason: Reason, marks: [Mark]) -> Bool {
  every mark in marks {
    if mark is :seam(gap, :link) {
      match reason {
        :one_way_out(_, exit) => gap == exit
        :few_shapes(_, shapes) =>
          shapes.size > 0 and (every shape in shapes { gap.is_inside(shape) })
        :only_place(shape, _) => gap.is_inside(shape)
        else => false
      }
    }
  }
}

// The mark is one that the reason speaks of, and not just some other that happens to be right.
pub spec fn is_about(reason: Reason, mark: Mark) -> Bool {
  match reason {
    :separated(_, gap) | :one_of_two(_, gap) => mark == Mark.seam(gap, :wall)
    :counted(hour, windows, light) | :outnumbered(hour, windows, light) => any window in windows {
      mark == Mark.light(hour, window, light)
    }
    :one_way_out(_, exit) => mark == Mark.seam(exit, :link)
    :few_shapes(_, shapes) => every shape in shapes { outlines(mark, shape) }
    :only_place(shape, _) => outlines(mark, shape)
  }
}

// The mark is a link inside the shape, or a wall on its edge.
pub spec fn outlines(mark: Mark, shape: [Int]) -> Bool {
  match mark {
    :seam(gap, :link) => gap.is_inside(shape)
    :seam(gap, :wall) => shape.has(gap.first) != shape.has(gap.second)
    else => false
  }
}

// The reason and the marks are true, whichever of the board's answers is the real one.
pub spec fn is_sound(step: Step, board: Board) -> Bool {
  every answer: Answer {
    if allows(board, answer) { is_true(step, board, answer) }
  }
}

// The same, as long as no real apartment is missing from these shapes.
pub spec fn is_sound_given(step: Step, board: Board, shapes: [List<Int>]) -> Bool {
  every answer: Answer {
    if allows(board, answer) and covers(shapes, answer) { is_true(step, board, answer) }
  }
}

pub spec fn is_true(step: Step, board: Board, answer: Answer) -> Bool {
  holds(step.reason, board, answer) and (every mark in step.marks { agrees(answer, mark) })
}

// What each reason tells the player.
pub spec fn holds(reason: Reason, board: Board, answer: Answer) -> Bool {
  match reason {
    :separated(hour, gap) => is_split_at(hour, gap, board.lights)
    :one_of_two(hour, gap) => is_split_at(hour, gap, answer.lights)
    :counted(hour, windows, light) | :outnumbered(hour, windows, light) => every window in windows {
      agrees(answer, :light(hour, window, light))
    }
    :one_way_out(group, exit) => is_region(board, :group, group)
      and left_to_find(board, answer, group.size) == 0
      and home_of(answer, group[0]).size > group.size
      and (every gap: Gap { is_exit(board, group, gap) == (gap == exit) })
    :few_shapes(window, shapes) => is_among(home_of(answer, window), shapes)
    :only_place(shape, needed) =>
      is_among(shape, answer.apartments) and left_to_find(board, answer, shape.size) == needed
  }
}

spec fn is_split_at(hour: Int, gap: Gap, evening: [List<Light>]) -> Bool {
  lights = evening.get(hour) else return false
  are_opposite(lights.get(gap.first) else :unknown, lights.get(gap.second) else :unknown)
}
