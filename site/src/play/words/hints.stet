// What Hint says.
part of narrator

pub fn Narrator.lead(self, lead: Lead) -> Advice {
  match lead {
    :ordinary(hint) => @hint(hint)
    :worth_trying(mark) => @invitation(mark)
    :broken(breach, is_to_blame) => {
      advice = @breach(breach)
      (verdict, offer) = if is_to_blame {
        ("The supposition can be ruled out.", "Rule it out")
      } else {
        ("This doesn't show which mark is wrong.", "Take back")
      }

      Advice { ..advice, text: "{advice.text} {verdict}", offer }
    }
    :nothing_more => Advice {
      text: "Nothing more follows from these marks. No rule is broken so far, but that doesn't show that they're right.",
    }
  }
}

fn Narrator.invitation(self, mark: Mark) -> Advice {
  text = "No ordinary step is left, but {@name_mark(mark)} can be ruled out. Suppose it, and follow it to a broken rule."
  advice = Advice { text, marks: [mark], offer: "Try it" }
  match mark {
    :seam(gap, _) => Advice { ..advice, windows: ends(gap) }
    :light(hour, window, _) => Advice { ..advice, hour, windows: [window] }
  }
}

pub fn Narrator.hint(self, hint: Hint) -> Advice {
  advice = match hint {
    :mistake(mark) => Advice { ..@mistake(mark), is_warning: true }
    :step(step, grounds, doubtful) => @deduction(step, grounds, doubtful)
    :room_lights(fills, lights, grounds) => @with_grounds(@room_lights(fills, lights), grounds)
  }

  Advice {
    ..advice,
    marks: hint.marks(),
    offer: if hint is :mistake(_) { "Rub it out" } else { "Mark it" },
  }
}

fn Narrator.mistake(self, mark: Mark) -> Advice {
  match mark {
    :light(hour, window, light) => Advice {
      text: "{@names([window])} isn't {light.name} at {@time(hour)}.",
      hour,
      windows: [window],
    }
    :seam(gap, :wall) => Advice {
      text: "There's no wall between {@names(ends(gap))}.",
      windows: ends(gap),
    }
    :seam(gap, _) => match separating_hour(Board(@board.clues), gap.first, gap.second) {
      some(hour) => @separation(hour, gap, "they can't be linked")
      none => Advice {
        text: "{@names(ends(gap))} aren't in the same apartment.",
        windows: ends(gap),
      }
    }
  }
}

fn Narrator.room_lights(self, fills: [Fill], lights: [Mark]) -> Advice {
  if fills is [fill] {
    return Advice {
      text: "Part of the room with {@names([fill.room[0]])} is {fill.light.name} at {@time(fill.hour)}, so all of it is.",
      hour: fill.hour,
      windows: fill.room,
    }
  }

  rooms = Set.of(fills.map(it => it.room)).keys()
  hours = Set.of(fills.map(it => it.hour)).keys()
  noun = if rooms.size == 1 { "room" } else { "rooms" }
  Advice {
    text: "That settles the {lights.size} lights filled in by the {noun} with {@names(rooms.map(it => it[0]))}.",
    hour: if hours is [hour] { hour } else { none },
    windows: rooms.flat_map(it => it),
  }
}

fn Narrator.deduction(self, step: Step, grounds: Grounds?, doubtful: [List<Int>]) -> Advice {
  advice = @with_grounds(@reason(step), grounds)
  is_about_sizes = step.reason is :one_way_out(_, _) | :few_shapes(_, _) | :only_place(_, _)
  if is_about_sizes { @with_doubts(advice, doubtful) } else { advice }
}

fn Narrator.reason(self, step: Step) -> Advice {
  match step.reason {
    :separated(hour, gap) => @separation(hour, gap, "a wall runs between them")
    :counted(hour, windows, :lit) =>
      @about_total(hour, windows, "It can only reach that with {@names(windows)} lit.")
    :counted(hour, windows, _) => @about_total(hour, windows, "That leaves {@names(windows)} dark.")
    :outnumbered(hour, windows, light) => @outnumbered(hour, windows, light)
    :one_of_two(hour, gap) => @about_total(
      hour,
      ends(gap),
      "So just one of {@names(ends(gap))} is lit, and a wall runs between them.",
    )
    :one_way_out(group, exit) => @one_way_out(group, exit)
    :few_shapes(window, shapes) => @few_shapes(window, shapes, step.marks)
    :only_place(shape, needed) => @only_place(shape, needed)
  }
}

fn Narrator.separation(self, hour: Int, gap: Gap, conclusion: Str) -> Advice {
  (a, b) = (gap.first, gap.second)
  (lit, dark) = if @board.lights[hour][a] == :lit { (a, b) } else { (b, a) }
  Advice { text: "{@contrast(hour, lit, dark)}, so {conclusion}.", hour, windows: ends(gap) }
}

fn Narrator.outnumbered(self, hour: Int, windows: [Int], light: Light) -> Advice {
  missing = shortfall(@board, hour, @board.clues.grid.floor_of(windows[0]))
  room = if light == :dark {
    "{missing.lit} more can be lit"
  } else {
    "{missing.dark} more can be dark"
  }

  @about_total(
    hour,
    windows,
    "Only {room}, and {@names(windows)} switch together, so they're {light.name}.",
  )
}

fn Narrator.one_way_out(self, group: [Int], exit: Gap) -> Advice {
  outside = ends(exit).filter(it => not group.has(it))
  Advice {
    text: "There's no apartment of {group.size} left on the list, so the one with {@names(group)} is larger. It has only one way to grow, into {@names(outside)}.",
    windows: group,
  }
}

fn Narrator.few_shapes(self, window: Int, shapes: [List<Int>], marks: [Mark]) -> Advice {
  name = @names([window])
  choices = shapes.map(it => @names(it)).join("; or ")
  text = if shapes.size == 1 {
    "Given the sizes left on the list, the only apartment that {name} can be in is {choices}."
  } else {
    "The sizes left on the list allow {shapes.size} shapes for the apartment with {name}. It's either {choices}. They agree on {@seams(marks)}."
  }

  Advice { text, windows: [window], shapes }
}

fn Narrator.only_place(self, shape: [Int], needed: Int) -> Advice {
  text = if needed == 1 {
    "The list still needs an apartment of {shape.size}, and the only place where one fits is {@names(shape)}."
  } else {
    "The list still needs {needed} apartments of {shape.size}, and only {needed} places fit. One of them is {@names(shape)}."
  }

  Advice { text, shapes: [shape] }
}

// Such as "walls between 3A and 2A and between 3B and 2B, and on a link between 3A and 3B".
fn Narrator.seams(self, marks: [Mark]) -> Text {
  var phrases = List<Text>()
  for kind in [Seam.wall, Seam.link] {
    places = marks.filter_map(mark => match mark {
      :seam(gap, seam) if seam == kind => some("between {@names(ends(gap))}")
      else => none
    })

    if places.is_empty() { continue }
    noun = if places.size == 1 { "a {kind.name}" } else { "{kind.name}s" }
    phrases.push("{noun} {series(places, "and")}")
  }

  phrases.join(", and on ")
}
