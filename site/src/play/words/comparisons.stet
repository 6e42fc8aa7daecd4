// What Compare says.
part of narrator

pub fn Narrator.comparison(self, a: Int, b: Int, separation: Separation?) -> Advice {
  found = separation else return Advice {
    text: "So far, no hour separates {@names([a, b])}. That proves nothing: two households can keep the same hours.",
    windows: [a, b],
  }

  proviso = match found.basis {
    :plain_view => ""
    :marks => ", if your marks are right"
    :room_lights => ", if your marks are right and each green room is one apartment"
  }

  Advice {
    text: "{@contrast(found.hour, found.lit, found.dark)}, so they're in different apartments{proviso}.",
    hour: found.hour,
    windows: [a, b],
  }
}
