// Finds a mist in which ordinary steps run out, and a few short trials finish the tower.
import random { Rng }
import ../rules/answers { allows }
import ../rules/board { Board }
import ../rules/puzzle { Answer, Clues, obeys_rules }
import ../rules/review { first_problem, is_solved }
import ../rules/sharing { with_shared_lights }
import ./hints { deduce, is_wrong }
import ./mist { has_one_answer, is_same_tower, roll_in_mist }
import ./recipe { Recipe, Trials }
import ./shapes { covers, fits, gaps_touching }
import ./solver { can_solve, exhaust }
import ./trials { soonest_refuted, suppositions }

// Any count of answers past one is as bad as any other.
const several = 2

// Tries a few mists, for one in which the hints need enough trials. Following them is slow, so
// quicker tests come first.
pub fn roll_in_fiendish_mist(
  clear: Clues,
  answer: Answer,
  shapes: [List<Int>],
  recipe: Recipe,
  wanted: Trials,
  edit rng: Rng,
) -> Clues? {
  claim if result is some(it) { has_one_answer(it, shapes) and is_same_tower(it, clear) }

  for _ in 0..wanted.mists_for_each_plan {
    misty = roll_in_mist(copy clear, recipe, edit rng, _ => true)
    stuck = exhaust(Board(copy misty), copy shapes, recipe.patience)
    undecided = suppositions(stuck).size / 2
    if not (wanted.fewest_undecided <= undecided <= wanted.most_undecided) { continue }
    if count_answers(stuck, shapes.filter(it => fits(stuck, it)), misty.sizes) != 1 { continue }
    trials = count_trials(misty, answer, copy shapes, wanted.most_hints_each) else continue
    if trials >= wanted.fewest { return misty }
  }

  none
}

// A rough count, by trying each shape for the first window that's left. It stops once it's past
// one, and only saves time, since nothing that's proved rests on it.
fn count_answers(board: Board, shapes: [List<Int>], sizes: [Int]) -> Int {
  // Every apartment has its place. If ordinary steps can't finish the lights, there may be any
  // number of ways to, so this assumes the worst.
  if sizes.is_empty() {
    return if can_solve(board, [], 1) { 1 } else { several }
  }

  first = shapes.map(it => it[0]).min() else return 0
  var count = 0
  for shape in shapes {
    if shape[0] != first or count >= several { continue }
    at = sizes.find(shape.size) else continue
    var next = copy board
    for gap in gaps_touching(board.clues.grid, shape) {
      next.mark(:seam(gap, if gap.is_inside(shape) { :link } else { :wall }))
    }

    next = with_shared_lights(next)
    if first_problem(next) is not none { continue }
    apart = shapes.filter(other => not other.any(it => shape.has(it)))
    count += count_answers(next, apart, sizes[..at] + sizes[at + 1..])
  }

  count
}

// Takes the hints that a player would get from an empty board. It's none if they run out, or if a
// trial is too long. The answer only saves trying the marks that can't be refuted.
fn count_trials(
  clues: Clues,
  answer: Answer,
  take shapes: List<List<Int>>,
  most_hints: Int,
) -> Int? {
  claim if result is not none { has_one_answer(clues, old shapes) }

  var board = Board(clues), trials = 0
  loop {
    invariant every it: Answer {
      if obeys_rules(clues, it) and covers(old shapes, it) {
        allows(board, it) and covers(shapes, it)
      }
    }

    linked = with_shared_lights(copy board)
    if is_solved(linked) { return trials }
    shapes.retain(it => fits(linked, it))
    if deduce(linked, shapes) is some(hint) {
      board.mark_all(hint.marks())
    } else {
      wrong = suppositions(board).filter(it => is_wrong(answer, it))
      refuted = try soonest_refuted(board, wrong, shapes, most_hints: most_hints)
      board.mark(refuted.opposite())
      trials += 1
    }
  }
}
