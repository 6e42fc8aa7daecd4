// Puts hints and problems into words, and says what to point at on the tower.
import ../logic/breaches { Breach }
import ../logic/certain { Fill, marks_of }
import ../logic/compare { Separation }
import ../logic/evidence { separating_hour }
import ../logic/hints { Hint }
import ../logic/leads { Lead }
import ../logic/rooms { Grounds }
import ../logic/step { Step }
import ../rules/address { Hour }
import ../rules/board { Board, Mark, Seam }
import ../rules/grid { Gap }
import ../rules/puzzle { Light }
import ../rules/regions
import ../rules/review { Problem, shortfall }
import ./moves { Refusal }

pub data Advice {
  text: Text,
  is_warning: Bool = false,

  // The hour to look at, and the floor whose total matters then.
  hour: Int? = none,
  floor: Int? = none,
  windows: List<Int> = [],

  // The possible apartments, which are shown in turn.
  shapes: List<List<Int>> = [],

  // What the page offers to mark for the player.
  marks: List<Mark> = [],

  // The words on the button that takes a hint's offer.
  offer: Text? = none,
}

// It speaks about the board with the lights that links share.
pub data Narrator { board: Board, hours: List<Hour> }

pub fn Narrator.lead(self, lead: Lead) -> Advice {
  match lead {
    :ordinary(hint) => @hint(hint)
    :worth_trying(mark) => @invitation(mark)
    :broken(breach, is_to_blame) => {
      advice = @breach(breach)
      (verdict, offer) = if is_to_blame {
        ("The supposition can be ruled out.", "Rule it out")
      } else {
        ("This doesn't show which mark is wrong.", "Take back")
      }

      Advice { ..advice, text: "{advice.text} {verdict}", offer }
    }
    :nothing_more => Advice {
      text: "Nothing more follows from these marks. No rule is broken so far, but that doesn't show that they're right.",
    }
  }
}

fn Narrator.invitation(self, mark: Mark) -> Advice {
  text = "No ordinary step is left, but {@name_mark(mark)} can be ruled out. Suppose it, and follow it to a broken rule."
  advice = Advice { text, marks: [mark], offer: "Try it" }
  match mark {
    :seam(gap, _) => Advice { ..advice, windows: ends(gap) }
    :light(hour, window, _) => Advice { ..advice, hour, windows: [window] }
  }
}

pub fn Narrator.hint(self, hint: Hint) -> Advice {
  advice = match hint {
    :mistake(mark) => Advice { ..@mistake(mark), is_warning: true }
    :step(step, grounds, doubtful) => @deduction(step, grounds, doubtful)
    :room_lights(fills, grounds) => @with_grounds(@room_lights(fills), grounds)
  }

  Advice {
    ..advice,
    marks: hint.marks(),
    offer: if hint is :mistake(_) { "Rub it out" } else { "Mark it" },
  }
}

fn Narrator.mistake(self, mark: Mark) -> Advice {
  match mark {
    :light(hour, window, light) => Advice {
      text: "{@names([window])} isn't {light.name} at {@time(hour)}.",
      hour,
      windows: [window],
    }
    :seam(gap, :wall) => Advice {
      text: "There's no wall between {@names(ends(gap))}.",
      windows: ends(gap),
    }
    :seam(gap, _) => match separating_hour(Board(@board.clues), gap.first, gap.second) {
      some(hour) => @separation(hour, gap, "they can't be linked")
      none => Advice {
        text: "{@names(ends(gap))} aren't in the same apartment.",
        windows: ends(gap),
      }
    }
  }
}

fn Narrator.room_lights(self, fills: [Fill]) -> Advice {
  if fills is [fill] {
    return Advice {
      text: "Part of the room with {@names([fill.room[0]])} is {fill.light.name} at {@time(fill.hour)}, so all of it is.",
      hour: fill.hour,
      windows: fill.room,
    }
  }

  rooms = Set.of(fills.map(it => it.room)).keys()
  hours = Set.of(fills.map(it => it.hour)).keys()
  noun = if rooms.size == 1 { "room" } else { "rooms" }
  Advice {
    text: "That settles the {marks_of(fills).size} lights filled in by the {noun} with {@names(rooms.map(it => it[0]))}.",
    hour: if hours is [hour] { hour } else { none },
    windows: rooms.flat_map(it => it),
  }
}

fn Narrator.deduction(self, step: Step, grounds: Grounds?, doubtful: [List<Int>]) -> Advice {
  advice = @with_grounds(@reason(step), grounds)
  is_about_sizes = step.reason is :one_way_out(_, _) | :few_shapes(_, _) | :only_place(_, _)
  if is_about_sizes { @with_doubts(advice, doubtful) } else { advice }
}

fn Narrator.with_grounds(self, take advice: Advice, grounds: read Grounds?) -> Advice {
  if grounds is some(why) { advice.text = "{@why_whole(why)} {advice.text}" }
  advice
}

// An argument from the list would seem wrong to someone who has ticked a size off it too soon.
fn Narrator.with_doubts(self, take advice: Advice, doubtful: [List<Int>]) -> Advice {
  if not doubtful.is_empty() {
    rooms = if doubtful is [room] { "{room.size}" } else { "rooms" }
    places = @names(doubtful.map(it => it[0]))
    advice.text.add(" (This doesn't count the {rooms} at {places} as found yet.)")
  }

  advice
}

fn Narrator.why_whole(self, grounds: Grounds) -> Text {
  count = @board.clues.sizes.size
  match grounds {
    :as_many_rooms_as_sizes =>
      "There are {count} rooms and {count} sizes on the list, so each room is one apartment."
    :indivisible(sizes) => {
      totals = series(sizes.map(size => "{size}"), "or")
      "No smaller sizes left on the list add up to {totals}, so a room of that size is one apartment."
    }
  }
}

fn Narrator.reason(self, step: Step) -> Advice {
  match step.reason {
    :separated(hour, gap) => @separation(hour, gap, "a wall runs between them")
    :counted(hour, windows, :lit) =>
      @about_total(hour, windows, "It can only reach that with {@names(windows)} lit.")
    :counted(hour, windows, _) => @about_total(hour, windows, "That leaves {@names(windows)} dark.")
    :outnumbered(hour, windows, light) => @outnumbered(hour, windows, light)
    :one_of_two(hour, gap) => @about_total(
      hour,
      ends(gap),
      "So just one of {@names(ends(gap))} is lit, and a wall runs between them.",
    )
    :one_way_out(group, exit) => @one_way_out(group, exit)
    :few_shapes(window, shapes) => @few_shapes(window, shapes, step.marks)
    :only_place(shape, needed) => @only_place(shape, needed)
  }
}

fn Narrator.separation(self, hour: Int, gap: Gap, conclusion: Str) -> Advice {
  (a, b) = (gap.first, gap.second)
  (lit, dark) = if @board.lights[hour][a] == :lit { (a, b) } else { (b, a) }
  Advice { text: "{@contrast(hour, lit, dark)}, so {conclusion}.", hour, windows: ends(gap) }
}

fn Narrator.contrast(self, hour: Int, lit: Int, dark: Int) -> Text {
  "At {@time(hour)}, {@names([lit])} is lit and {@names([dark])} is dark"
}

fn Narrator.about_total(self, hour: Int, windows: [Int], conclusion: Str) -> Advice {
  floor = @board.clues.grid.floor_of(windows[0])
  total = @board.clues.views[hour].totals[floor].with_noun("lit window", "lit windows")
  text = "At {@time(hour)}, floor {@board.clues.grid.floor_number(floor)} has {total}. {conclusion}"
  Advice { text, hour, floor, windows }
}

fn Narrator.outnumbered(self, hour: Int, windows: [Int], light: Light) -> Advice {
  missing = shortfall(@board, hour, @board.clues.grid.floor_of(windows[0]))
  room = if light == :dark {
    "{missing.lit} more can be lit"
  } else {
    "{missing.dark} more can be dark"
  }

  @about_total(
    hour,
    windows,
    "Only {room}, and {@names(windows)} switch together, so they're {light.name}.",
  )
}

fn Narrator.one_way_out(self, group: [Int], exit: Gap) -> Advice {
  outside = ends(exit).filter(it => not group.has(it))
  Advice {
    text: "There's no apartment of {group.size} left on the list, so the one with {@names(group)} is larger. It has only one way to grow, into {@names(outside)}.",
    windows: group,
  }
}

fn Narrator.few_shapes(self, window: Int, shapes: [List<Int>], marks: [Mark]) -> Advice {
  name = @names([window])
  choices = shapes.map(it => @names(it)).join("; or ")
  text = if shapes.size == 1 {
    "Given the sizes left on the list, the only apartment that {name} can be in is {choices}."
  } else {
    "The sizes left on the list allow {shapes.size} shapes for the apartment with {name}. It's either {choices}. They agree on {@seams(marks)}."
  }

  Advice { text, windows: [window], shapes }
}

fn Narrator.only_place(self, shape: [Int], needed: Int) -> Advice {
  text = if needed == 1 {
    "The list still needs an apartment of {shape.size}, and the only place where one fits is {@names(shape)}."
  } else {
    "The list still needs {needed} apartments of {shape.size}, and only {needed} places fit. One of them is {@names(shape)}."
  }

  Advice { text, shapes: [shape] }
}

pub fn Narrator.problem(self, problem: Problem) -> Advice {
  advice = match problem {
    :too_many_lit(hour, floor) =>
      @about_total(hour, @board.clues.grid.windows_on(floor), "Your marks light more than that.")
    :too_few_lit(hour, floor) =>
      @about_total(hour, @board.clues.grid.windows_on(floor), "Your marks leave too many dark.")
    :mixed(hour, windows) => Advice {
      text: "The {@region(windows)} can't be one apartment. At {@time(hour)}, only part of it would be lit.",
      hour,
      windows,
    }
    :too_tall(windows) => Advice {
      text: "The {@region(windows)} can't be one apartment. It would span more than two floors.",
      windows,
    }
    :unlisted(windows) => Advice {
      text: "The list has no apartment of {windows.size} to spare for the {@region(windows)}.",
      windows,
    }
    :divided(windows, wall) => Advice {
      text: "The {@region(windows)} has to be one apartment, but it has a wall between {@names(ends(wall))}.",
      windows: ends(wall),
    }
    :unfillable(room) => Advice {
      text: "The {@region(room)} has {room.size.with_noun("window", "windows")}, and no sizes left on the list add up to that.",
      windows: room,
    }
    :homeless(window) => Advice {
      text: "No apartment left on the list can hold {@names([window])}.",
      windows: [window],
    }
    :crowded(size, needed, places) => @crowded(size, needed, places)
  }

  Advice { ..advice, is_warning: true }
}

fn Narrator.crowded(self, size: Int, needed: Int, places: Int) -> Advice {
  wanted = if needed == 1 { "an apartment" } else { "{needed} apartments" }
  left = match places {
    0 => "no place fits"
    1 => "only 1 place fits"
    else => "only {places} places fit"
  }

  Advice { text: "The list still needs {wanted} of {size}, and {left}." }
}

pub fn Narrator.breach(self, breach: Breach) -> Advice {
  advice = @with_grounds(@problem(breach.problem), breach.grounds)
  is_about_sizes = breach.problem is :unfillable(_) | :homeless(_) | :crowded(_, _, _)
  if is_about_sizes { @with_doubts(advice, breach.doubtful) } else { advice }
}

pub fn Narrator.comparison(self, a: Int, b: Int, separation: Separation?) -> Advice {
  found = separation else return Advice {
    text: "So far, no hour separates {@names([a, b])}. That proves nothing: two households can keep the same hours.",
    windows: [a, b],
  }

  proviso = match found.basis {
    :plain_view => ""
    :marks => ", if your marks are right"
    :room_lights => ", if your marks are right and each green room is one apartment"
  }

  Advice {
    text: "{@contrast(found.hour, found.lit, found.dark)}, so they're in different apartments{proviso}.",
    hour: found.hour,
    windows: [a, b],
  }
}

// Why a tap changed nothing.
pub fn Narrator.refusal(self, refusal: Refusal) -> Advice {
  match refusal {
    :held_by_link(window) => Advice {
      text: "{@names([window])} takes its light from a linked window that's in plain view. Tap a link to remove it.",
    }
    :in_plain_view(hour, window) => Advice {
      text: "{@names([window])} is in plain view at {@time(hour)}. Only a window in the mist can be switched.",
      windows: [window],
    }
    :uncertain_lights => Advice {
      text: "Tapping a circle fills its floor when that leaves no choice. It doesn't count the lights of a green room that might still be several apartments.",
    }
    :nothing_to_fill => Advice {
      text: "A circle counts its floor's lit windows, mist and all. Tapping it fills the floor when that leaves no choice.",
    }
  }
}

// Why a trial refuses this mark.
pub fn Narrator.lock(self, refused: Mark) -> Advice {
  why =
    "was marked before this trial, so it can't be changed until you keep the trial or take it back."
  match refused {
    :seam(gap, _) => Advice {
      text: "The {@board.seam(gap).name} between {@names(ends(gap))} {why}",
      windows: ends(gap),
    }
    :light(hour, window, _) => Advice {
      text: "{@names([window])} at {@time(hour)} {why}",
      windows: [window],
    }
  }
}

// Such as "the wall between 4A and 4B", or "3B lit at 6 pm".
pub fn Narrator.name_mark(self, mark: Mark) -> Text {
  match mark {
    :seam(gap, seam) => "the {seam.name} between {@names(ends(gap))}"
    :light(hour, window, light) => "{@names([window])} {light.name} at {@time(hour)}"
  }
}

fn Narrator.time(self, hour: Int) -> Str { @hours[hour].label }

// A room or a linked group can have dozens of windows, so it goes by its first.
fn Narrator.region(self, windows: [Int]) -> Text {
  is_linked = windows.size > 1 and regions.around(@board, :group, windows[0]).size == windows.size
  kind = if is_linked { "linked group" } else { "room" }
  "{kind} with {@names([windows[0]])}"
}

// Such as "3A, 3B and 2B".
fn Narrator.names(self, windows: [Int]) -> Text {
  series(windows.sorted().map(it => @board.clues.grid.name_of(it)), "and")
}

// Such as "walls between 3A and 2A and between 3B and 2B, and on a link between 3A and 3B".
fn Narrator.seams(self, marks: [Mark]) -> Text {
  var phrases = List<Text>()
  for kind in [Seam.wall, Seam.link] {
    places = marks.filter_map(mark => match mark {
      :seam(gap, seam) if seam == kind => some("between {@names(ends(gap))}")
      else => none
    })

    if places.is_empty() { continue }
    noun = if places.size == 1 { "a {kind.name}" } else { "{kind.name}s" }
    phrases.push("{noun} {series(places, "and")}")
  }

  phrases.join(", and on ")
}

fn series(take items: List<Text>, conjunction: Str) -> Text {
  last = items.pop() else return ""
  if items.is_empty() { last } else { "{items.join(", ")} {conjunction} {last}" }
}

fn ends(gap: Gap) -> List<Int> { [gap.first, gap.second] }
