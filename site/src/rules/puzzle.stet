// What the player is told about a tower, and what counts as an answer.
import json { Json }
import ./grid { Grid }

pub type Light = unknown | lit | dark
Light is Json

pub fn are_opposite(a: Light, b: Light) -> Bool { a != b and a != :unknown and b != :unknown }

// The tower at one hour. A window in the mist is unknown, but still counts in its floor's total.
pub data View { seen: List<Light>, totals: List<Int> }

pub data Clues { grid: Grid, sizes: List<Int>, views: List<View> }
  where views.all(view => view.seen.size == grid.size() and view.totals.size == grid.floors)

// An apartment is a list of its windows. `lights` has every window's light for each hour.
pub data Answer { apartments: List<List<Int>>, lights: List<List<Light>> }

pub fn Answer.are_together(self, a: Int, b: Int) -> Bool {
  @apartments.any(apartment => apartment.has(a) and apartment.has(b))
}

pub type Puzzle { pub readonly clues: Clues, pub readonly answer: Answer }
  claim obeys_rules(@clues, @answer)

pub fn Puzzle.of(take clues: Clues, take answer: Answer) -> Puzzle? {
  claim (result is not none) == obeys_rules(old clues, old answer)
  claim if result is some(it) {
    identical(it.clues, old clues) and identical(it.answer, old answer)
  }

  if is_solution(clues, answer) { Puzzle { clues, answer } } else { none }
}

// The rules of the game, as the specification gives them.
pub spec fn obeys_rules(clues: Clues, answer: Answer) -> Bool {
  has_each_window_once(clues.grid, answer.apartments)
    and (every apartment in answer.apartments { is_connected(clues.grid, apartment) })
    and (every apartment in answer.apartments { is_within_two_floors(clues.grid, apartment) })
    and is_permutation(sizes_of(answer.apartments), clues.sizes)
    and lights_obey_rules(clues, answer)
}

pub fn sizes_of(apartments: [List<Int>]) -> List<Int> { apartments.map(it => Int(it.size)) }

spec fn has_each_window_once(grid: Grid, apartments: [List<Int>]) -> Bool {
  every window in 0..grid.size() { apartments.count(it => it.has(window)) == 1 }
}

spec fn lights_obey_rules(clues: Clues, answer: Answer) -> Bool {
  answer.lights.size == clues.views.size
    and (every hour, lights in answer.lights {
      completes(clues.grid, clues.views[hour], lights)
        and (every apartment in answer.apartments { switches_together(apartment, lights) })
    })
}

// An apartment shows that it's connected by the order of its windows: each is next to an earlier
// one. No window is listed twice.
pub spec fn is_connected(grid: Grid, windows: [Int]) -> Bool {
  every at, window in windows {
    grid.has(window)
      and (every earlier in 0..at { windows[earlier] != window })
      and (at == 0 or (any earlier in 0..at { grid.are_neighbors(windows[earlier], window) }))
  }
}

// That order really does mean connected: a part that has the first window, and that no step to a
// neighbor can leave, is the whole apartment.
pub proof fn nobody_is_cut_off(grid: Grid, windows: [Int], part: [Int]) {
  require is_connected(grid, windows) and windows.size > 0 and part.has(windows[0])
  require every a in windows {
    every b in windows {
      if part.has(a) and grid.are_neighbors(a, b) { part.has(b) }
    }
  }

  claim every window in windows { part.has(window) }

  if windows.size > 1 { nobody_is_cut_off(grid, windows[..windows.size - 1], part) }
}

pub spec fn is_within_two_floors(grid: Grid, windows: [Int]) -> Bool {
  every a in windows {
    every b in windows { grid.floor_of(a) <= grid.floor_of(b) + 1 }
  }
}

pub spec fn switches_together(windows: [Int], lights: [Light]) -> Bool {
  every a in windows {
    every b in windows { lights.get(a) == lights.get(b) }
  }
}

pub spec fn completes(grid: Grid, view: View, lights: [Light]) -> Bool {
  lights.size == grid.size()
    and (every window, light in lights {
      light != :unknown
        and (view.seen.get(window) == Light.unknown or view.seen.get(window) == light)
    })
    and (every floor in 0..grid.floors {
      view.totals.get(floor) == count_showing(:lit, grid.windows_on(floor), lights)
    })
}

pub fn count_showing(light: Light, windows: [Int], lights: [Light]) -> Int {
  windows.count(window => lights.get(window) == light)
}

pub fn is_solution(clues: Clues, answer: Answer) -> Bool {
  claim result == obeys_rules(clues, answer)

  is_tiled(clues.grid, answer.apartments)
    and answer.apartments.all(it => is_one_piece(clues.grid, it))
    and not answer.apartments.any(it => is_too_tall(clues.grid, it))
    and sizes_of(answer.apartments).sorted() == clues.sizes.sorted()
    and has_right_lights(clues, answer)
}

fn is_tiled(grid: Grid, apartments: [List<Int>]) -> Bool {
  claim result == has_each_window_once(grid, apartments)

  for window in 0..grid.size() {
    if apartments.count(it => it.has(window)) != 1 { return false }
  }

  true
}

fn is_one_piece(grid: Grid, windows: [Int]) -> Bool {
  claim result == is_connected(grid, windows)

  for at, window in windows {
    if not grid.has(window) or windows[..at].has(window) { return false }
    if at > 0 and not windows[..at].any(it => grid.are_neighbors(it, window)) { return false }
  }

  true
}

pub fn is_too_tall(grid: Grid, windows: [Int]) -> Bool {
  claim result != is_within_two_floors(grid, windows)

  windows.any(a => windows.any(b => grid.floor_of(a) - grid.floor_of(b) >= 2))
}

fn has_right_lights(clues: Clues, answer: Answer) -> Bool {
  claim result == lights_obey_rules(clues, answer)

  if answer.lights.size != clues.views.size { return false }
  for hour, lights in answer.lights {
    if not fills_view(clues.grid, clues.views[hour], lights) { return false }
    if not answer.apartments.all(it => is_all_alike(it, lights)) { return false }
  }

  true
}

fn is_all_alike(windows: [Int], lights: [Light]) -> Bool {
  claim result == switches_together(windows, lights)

  windows.all(window => lights.get(window) == lights.get(windows[0]))
}

fn fills_view(grid: Grid, view: View, lights: [Light]) -> Bool {
  claim result == completes(grid, view, lights)

  if lights.size != grid.size() { return false }
  for window, light in lights {
    seen = view.seen.get(window) else return false
    if light == :unknown or are_opposite(seen, light) { return false }
  }

  for floor in 0..grid.floors {
    if view.totals.get(floor) != count_showing(:lit, grid.windows_on(floor), lights) {
      return false
    }
  }

  true
}
