// The solved tower, with its front taken off like a dollhouse's.
import browser
import ../play/households { Household }
import ../rules/address { Address }
import ./facade
import ./furniture { Part }
import ./ink { Frame, Pen, box, boxes, disc, glow, label, lines, wash }
import ./layout { Layout, Point, Rect, rect }
import ./scenery

const masonry = "#211a2e"

// `opened` counts the apartments whose fronts have come off, and is fractional while one is going.
pub data Cutaway {
  address: Address,
  households: List<Household>,
  hour: Int,
  opened: F64,
  chosen: Int?,
}

pub fn Cutaway.paint(self, pen: Pen, frame: Frame) {
  layout = Layout.fit_cutaway(@address.street.grid(), frame.width, frame.height)
  scenery.paint(pen, layout, @address, @address.street.hours()[@hour], frame.seconds)
  for at, household in @households {
    for window in household.windows {
      facade.paint_seen(
        pen,
        layout.glass(window),
        if household.evening[@hour] { :lit } else { :dark },
      )
    }

    pen.global_alpha = (@opened - F64(at)).clamp(0.0, 1.0)
    paint_apartment(pen, layout, household, @hour, frame.seconds)
    pen.global_alpha = 1
  }

  walls = @households.flat_map(it => edges_of(layout, it.windows))
  lines(pen, walls, masonry, 6.0)
  lines(pen, walls, "#8d7f9c", 1.5)

  for household in @households {
    is_chosen = household.number == @chosen
    if is_chosen {
      lines(pen, edges_of(layout, household.windows), "#7ef0d8", 4.0)
    }

    paint_number(pen, layout.cell(household.windows[0]), household.number)
  }
}

fn paint_apartment(pen: Pen, layout: Layout, household: Household, hour: Int, seconds: F64) {
  presence = household.presence(hour)
  ladder_foot = household.windows.first_where(it => household.windows.has(it - layout.grid.columns))
  for window in household.windows {
    paint_wallpaper(pen, layout.cell(window), household.number, presence == :awake)
  }

  for room, window in household.windows {
    cell = layout.cell(window)
    if window == ladder_foot { paint_parts(pen, cell, furniture.ladder) }
    paint_parts(pen, cell, furnishings(household, room, hour))
    if presence == :awake { paint_resident(pen, cell, household.number, room, seconds) }
  }

  if presence != :awake {
    boxes(pen, household.windows.map(it => layout.cell(it)), "rgb(14 18 56 / 0.78)")
  }

  if presence == :asleep and household.windows.get(1) is some(bedroom) {
    paint_snores(pen, layout.cell(bedroom), seconds)
  }
}

fn furnishings(household: Household, room: Int, hour: Int) -> List<Part> {
  match room {
    0 => furniture.belongings(household.pursuit)
    1 if household.presence(hour) == :asleep => furniture.bed + furniture.sleeper
    1 => furniture.bed
    2 if household.number % 2 == 1 => furniture.sofa + furniture.cat
    2 => furniture.sofa
    3 => furniture.kitchen
    4 => furniture.toys
    else => furniture.bath
  }
}

// A fourth room brings a partner, and a fifth a child, as the household's name says.
fn paint_resident(pen: Pen, cell: Rect, number: Int, room: Int, seconds: F64) {
  height = match room {
    0 | 3 => 1.0
    4 => 0.68
    else => return
  }

  sway = (seconds * 2.2 + F64(number + room)).sin() * 0.05
  paint_parts(pen, cell, furniture.person(number + 2 * room), size: height, lean: sway)
}

fn paint_wallpaper(pen: Pen, cell: Rect, number: Int, is_lit: Bool) {
  hue = (number * 137 + 250) % 360
  wash(pen, cell.grown(0.5), ["hsl({hue} 48% 80%)", "hsl({hue} 34% 68%)"])
  for stripe in 0..8 {
    box(
      pen,
      rect(cell.x + cell.width * F64(stripe) / 8.0, cell.y, cell.width / 16.0, cell.height),
      "rgb(255 255 255 / 0.1)",
    )
  }

  if is_lit { glow(pen, cell, "255 230 160", 0.6) }
  box(pen, rect(cell.x - 0.5, cell.bottom() - 4.0, cell.width + 1.0, 4.5), "#7a5238")
}

fn paint_parts(pen: Pen, cell: Rect, parts: [Part], size: F64 = 1.0, lean: F64 = 0.0) {
  scale = min((cell.width - 3.0) / 100.0, (cell.height - 5.0) / 60.0) * size
  pen.save()
  pen.transform(scale, 0, lean * scale, scale, cell.center().x, cell.bottom() - 4.0)
  pen.translate(-50, -60)
  pen.line_width = 1.8
  pen.line_cap = :round
  pen.line_join = :round
  for part in parts {
    match part {
      :solid(color, path) => {
        pen.fill_style = color
        pen.fill(Path2D(path))
      }
      :line(color, path) => {
        pen.stroke_style = color
        pen.stroke(Path2D(path))
      }
      :dot(color, x, y, radius) => disc(pen, Point { x, y }, radius, color)
    }
  }

  pen.restore()
}

fn paint_snores(pen: Pen, cell: Rect, seconds: F64) {
  for snore in 0..3 {
    phase = seconds * 0.25 + F64(snore) / 3.0
    rise = phase - phase.floor()
    at = Point {
      x: cell.x + cell.width * (0.32 - 0.12 * rise),
      y: cell.y + cell.height * (0.55 - 0.35 * rise),
    }

    label(pen, "z", at, 7.0 + 6.0 * rise, "rgb(225 230 255 / {1.0 - rise * rise})")
  }
}

fn paint_number(pen: Pen, cell: Rect, number: Int) {
  at = Point { x: cell.x + 8.0, y: cell.y + 7.0 }
  box(pen, at.box(18.0, 16.0), masonry, radius: 4.0)
  label(pen, "{number}", at, 10.0, "#f3eee4")
}

// The sides of these cells that none of the others shares.
fn edges_of(layout: Layout, windows: [Int]) -> List<(Point, Point)> {
  var edges = List<(Point, Point)>()
  for window in windows {
    cell = layout.cell(window)
    corners = [
      (cell.x, cell.y),
      (cell.right(), cell.y),
      (cell.right(), cell.bottom()),
      (cell.x, cell.bottom()),
    ].map(((x, y)) => Point { x, y })
    for side, offset in [-layout.grid.columns, 1, layout.grid.columns, -1] {
      is_shared =
        windows.has(window + offset) and layout.grid.are_neighbors(window, window + offset)
      if not is_shared { edges.push((corners[side], corners[(side + 1) % 4])) }
    }
  }

  edges
}
