// Divides a tower into apartments at random.
import random { Rng }
import ../rules/grid { Grid }

// This is none if it paints itself into a corner, and then the caller simply tries again.
pub fn random_apartments(grid: Grid, shapes: [List<Int>], edit rng: Rng) -> List<List<Int>>? {
  claim if result is some(apartments) {
    every apartment in apartments {
      any shape in shapes { shape.size == apartment.size }
    }
  }

  var apartments = List<List<Int>>(), is_free = List.filled(grid.size(), true)
  while is_free.find(true) is some(first) {
    choices =
      shapes.filter(shape => shape[0] == first and shape.size > 1 and shape.all(it => is_free[it]))
    if choices.is_empty() { return none }

    // The size is picked first, since large shapes far outnumber small ones.
    sizes = Set.of(choices.map(it => it.size)).keys()
    size = sizes[rng.below(sizes.size)]
    of_that_size = choices.filter(it => it.size == size)
    shape = of_that_size[rng.below(of_that_size.size)]
    for window in shape { is_free[window] = false }
    apartments.push(grid.in_walking_order(shape))
  }

  apartments
}
