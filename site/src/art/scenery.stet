// The sky, the city and the shell of the tower, which all darken as the evening goes on.
import ../rules/address { Address, Hour, Street }
import ./ink { Pen, box, disc, glow, label, scatter, wash }
import ./layout { Layout, Point, lobby_height, rect, street_height }

pub const lamplight = "255 196 104"

data Sky { top: Str, middle: Str, horizon: Str, far: Str, near: Str, stars: Int }

table sky_at(hour: Hour) -> Sky {
  :six      => Sky { top: "#5569ad", middle: "#e2909b", horizon: "#ffd08a", far: "#b9778c", near: "#7d5478", stars: 0 }
  :eight    => Sky { top: "#252c69", middle: "#6d4b94", horizon: "#ee8577", far: "#5a4179", near: "#392d5c", stars: 14 }
  :ten      => Sky { top: "#0e1538", middle: "#222e66", horizon: "#55498a", far: "#272b5a", near: "#191c42", stars: 50 }
  :midnight => Sky { top: "#060919", middle: "#0e1839", horizon: "#21335f", far: "#131b3c", near: "#0b1029", stars: 90 }
}

table brick_hue(street: Street) -> Int {
  :lantern  => 365
  :vesper   => 330
  :gloaming => 270
  :nocturne => 225
  :owl      => 385
}

// As the daylight goes, every brick drifts toward the blue of the night.
fn brick(street: Street, hour: Hour, shade: Int) -> Text {
  hue = brick_hue(street) + (245 - brick_hue(street)) * Int(hour) / 4
  "hsl({hue} {26 - 2 * Int(hour)}% {40 - 3 * Int(hour) + shade}%)"
}

pub fn paint(pen: Pen, layout: Layout, address: Address, hour: Hour, seconds: F64) {
  sky = sky_at(hour)
  wash(pen, rect(0.0, 0.0, layout.width, layout.height), [
    sky.top,
    sky.middle,
    sky.horizon,
    sky.horizon,
  ])
  paint_stars(pen, layout, sky.stars, seconds)
  paint_moon(pen, layout, hour)
  paint_skyline(pen, layout, sky.far, 0.52, address.seed())
  paint_skyline(pen, layout, sky.near, 0.34, address.seed() + 1)
  paint_roof(pen, layout, brick(address.street, hour, -16), seconds)
  paint_body(pen, layout, address.street, hour)
  paint_entrance(pen, layout, address.number)
}

fn paint_stars(pen: Pen, layout: Layout, count: Int, seconds: F64) {
  for star in 0..count {
    at = Point {
      x: scatter(star, 1) * layout.width,
      y: scatter(star, 2) * scatter(star, 3) * layout.height * 0.7,
    }

    twinkle = 0.55 + 0.35 * (seconds * 1.3 + F64(star)).sin()
    disc(pen, at, 0.5 + scatter(star, 4) * 0.7, "rgb(255 250 235 / {twinkle})")
  }
}

fn paint_moon(pen: Pen, layout: Layout, hour: Hour) {
  climb = F64(Int(hour)) / 3.0
  at = Point {
    x: layout.width * (0.9 - 0.3 * climb),
    y: 26.0 + max(layout.face.y - 130.0, 0.0) * (1.0 - climb),
  }

  glow(pen, at.box(84.0, 84.0), "255 244 214", 0.08 + 0.1 * climb)
  disc(pen, at, 12.0, "rgb(255 246 222 / {0.55 + 0.45 * climb})")
  for (dx, dy, radius) in [(-4.0, -3.0, 2.6), (4.0, 2.0, 1.8), (-1.0, 6.0, 1.4)] {
    disc(pen, Point { x: at.x + dx, y: at.y + dy }, radius, "rgb(150 140 170 / 0.25)")
  }
}

fn paint_skyline(pen: Pen, layout: Layout, color: Str, tallest: F64, salt: Int) {
  var x = -8.0, index = 0
  while x < layout.width {
    height = layout.height * tallest * (0.45 + 0.55 * scatter(index, salt))
    building = rect(x, layout.ground() - height, 26.0 + 24.0 * scatter(index + 50, salt), height)
    box(pen, building, color)
    for spark in 0..6 {
      across = (scatter(index * 6 + spark, 5) * (building.width - 8.0) / 7.0).floor()
      down = (scatter(index * 6 + spark, 6) * height / 14.0).floor()
      box(
        pen,
        rect(x + 4.0 + across * 7.0, building.y + 7.0 + down * 11.0, 2.5, 4.0),
        "rgb({lamplight} / 0.4)",
      )
    }

    x += building.width - 1.0
    index += 1
  }
}

// A water tank on one side, and a mast with a slow beacon on the other.
fn paint_roof(pen: Pen, layout: Layout, color: Str, seconds: F64) {
  roof = layout.body().y - 16.0
  tank = layout.face.x + layout.face.width * 0.42
  box(pen, rect(tank - 14.0, roof - 34.0, 28.0, 24.0), color, radius: 3.0)
  box(pen, rect(tank - 17.0, roof - 37.0, 34.0, 5.0), color, radius: 2.5)
  box(pen, rect(tank - 8.0, roof - 41.0, 16.0, 6.0), color, radius: 3.0)
  for leg in [-12.0, -1.0, 10.0] { box(pen, rect(tank + leg, roof - 11.0, 2.5, 12.0), color) }

  mast = Point { x: layout.face.right() - 14.0, y: roof - 50.0 }
  box(pen, rect(mast.x - 20.0, roof - 13.0, 40.0, 14.0), color)
  box(pen, rect(mast.x - 1.0, mast.y, 2.0, 40.0), color)
  glow(pen, mast.box(16.0, 16.0), "255 90 90", 0.4 + 0.3 * (seconds * 1.6).sin())
  disc(pen, mast, 2.0, "#ff8f8f")
}

fn paint_body(pen: Pen, layout: Layout, street: Street, hour: Hour) {
  (body, face) = (layout.body(), layout.face)
  box(pen, body, brick(street, hour, -9))
  box(pen, face, brick(street, hour, 0))
  for fleck in 0..layout.grid.size() * 5 {
    y = face.y + (scatter(fleck, 8) * (face.height - 4.0) / 5.0).floor() * 5.0
    box(
      pen,
      rect(face.x + scatter(fleck, 7) * (face.width - 9.0), y, 9.0, 3.0),
      "rgb(0 0 0 / 0.08)",
    )
  }

  box(
    pen,
    rect(body.x - 4.0, body.y - 16.0, body.width + 8.0, 16.0),
    brick(street, hour, -13),
    radius: 2.0,
  )
  box(
    pen,
    rect(body.x - 6.0, body.y - 18.0, body.width + 12.0, 3.0),
    brick(street, hour, 6),
    radius: 1.5,
  )
  box(
    pen,
    rect(body.x - 3.0, face.bottom() + 4.0, body.width + 6.0, lobby_height),
    brick(street, hour, -17),
  )
  box(pen, rect(body.x - 5.0, face.bottom() + 4.0, body.width + 10.0, 3.0), brick(street, hour, 4))
}

fn paint_entrance(pen: Pen, layout: Layout, number: Int) {
  (middle, ground) = (layout.body().center().x, layout.ground())
  wash(pen, rect(0.0, ground, layout.width, street_height), ["#2b2945", "#13142a", "#0d0f22"])
  glow(pen, Point { x: middle, y: ground }.box(120.0, 30.0), lamplight, 0.25)
  wash(pen, rect(middle - 13.0, ground - 22.0, 26.0, 22.0), ["#d99a55", "#8f5c3c"])
  box(pen, rect(middle - 0.75, ground - 22.0, 1.5, 22.0), "#3a2630")
  box(pen, rect(middle - 22.0, ground - 34.0, 44.0, 13.0), "#1f5f5c", radius: 3.0)
  label(pen, "{number}", Point { x: middle, y: ground - 27.5 }, 10.0, "#f8ecd0")
  for side in [-1.0, 1.0] {
    shrub = Point { x: middle + side * 36.0, y: ground - 15.0 }
    disc(pen, shrub, 7.5, "#2f5a4c")
    box(pen, rect(shrub.x - 4.5, ground - 8.0, 9.0, 8.0), "#6b4a48", radius: 1.5)
    lamp = Point { x: middle + side * layout.body().width * 0.36, y: ground - 27.0 }
    glow(pen, lamp.box(34.0, 30.0), lamplight, 0.3)
    box(pen, rect(lamp.x - 1.0, lamp.y, 2.0, 29.0), "#0d0f22")
    disc(pen, lamp, 3.2, "#ffe9b8")
  }
}
