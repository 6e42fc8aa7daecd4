// Everything indoors is drawn in a room that's 100 wide and 60 high, with the floor at the bottom.
// The left third is kept clear for someone to stand in.
import ../play/households { Pursuit }

// The shapes are SVG paths.
pub type Part =
  | solid(color: Str, path: Str)
  | line(color: Str, path: Str)
  | dot(color: Str, x: F64, y: F64, radius: F64)

const wood = "#8a5637"
const coal = "#2c2838"
const linen = "#fffaf0"
const red = "#d1495b"
const blue = "#3f7cac"
const green = "#3f8f5f"
const gold = "#e9a93a"
const steel = "#8d97a8"

pub table belongings(pursuit: Pursuit) -> List<Part> {
  :pianist     => [
    :solid(coal, "M38 22h44v38h-4v-12h-36v12h-4z"),
    :solid(linen, "M40 39h40v5h-40z M53 26h14v10h-14z"),
    :line(coal, "M45 39v2 M50 39v2 M58 39v2 M63 39v2 M68 39v2 M75 39v2"),
    :line(green, "M76 21v-6"),
    :dot(red, 76.0, 14.0, 2.5),
  ]
  :painter     => [
    :line(wood, "M44 60l11-47l11 47 M39 43h32"),
    :solid(linen, "M40 18h30v24h-30z"),
    :solid("#f0987c", "M42 20h26v20h-26z"),
    :dot("#ffe08a", 61.0, 28.0, 4.0),
    :solid(coal, "M45 40v-14h7v8h5v3h11v3z"),
    :solid(blue, "M73 53h6v7h-6z"),
    :solid(red, "M81 55h6v5h-6z"),
  ]
  :gardener    => [
    :solid(green, "M50 48q-17-4-16-20q14 4 16 20q-11-20 0-34q11 14 0 34q2-16 16-20q1 16-16 20z"),
    :solid("#69ad62", "M76 52q-10-3-9-12q8 2 9 12q-5-11 0-18q5 7 0 18q1-10 9-12q1 9-9 12z"),
    :solid("#c4683f", "M42 47h16l-3 13h-10z M70 51h12l-2 9h-8z M69 12h14q-1 7-7 7t-7-7z"),
    :line(green, "M76 1l-5 10q-6 3-4 13 M76 1l5 10q6 4 3 16"),
  ]
  :astronomer  => [
    :solid("#1e2858", "M68 7h22v25h-22z"),
    :dot(linen, 83.0, 14.0, 3.0),
    :line(wood, "M52 35l-10 25 M52 35l10 25 M52 35v25"),
    :solid(gold, "M35 38l34-20l4 8l-36 16z"),
    :dot(coal, 52.0, 33.0, 2.4),
  ]
  :aquarist    => [
    :solid(wood, "M38 45h46v15h-4v-10h-38v10h-4z M37 18h48v3h-48z"),
    :solid("#62bfd6", "M38 21h46v24h-46z"),
    :line(green, "M43 44q-3-5 0-8t0-7 M79 44q3-4 0-7t0-5"),
    :solid("#f2762e", "M51 29q6-6 11 0q-5 6-11 0l-4 3v-6z M71 38q-5-5-10 0q5 5 10 0l4 3v-6z"),
  ]
  :reader      => [
    :solid(wood, "M42 10h40v50h-40z"),
    :solid("#4f3020", "M45 13h34v13h-34z M45 29h34v13h-34z M45 45h34v13h-34z"),
    :solid(red, "M46 15h4v11h-4z M66 16h5v10h-5z M57 31h4v11h-4z M47 48h5v10h-5z M29 57h11v3h-11z"),
    :solid(gold, "M51 17h5v9h-5z M72 14h4v12h-4z M62 33h5v9h-5z M59 47h4v11h-4z M30 54h9v3h-9z"),
    :solid(
      "#6db3c9",
      "M57 15h4v11h-4z M47 32h9v10h-9z M73 31h5v11h-5z M53 49h5v9h-5z M66 54h12v4h-12z",
    ),
  ]
  :baker       => [
    :solid(wood, "M36 43h50v3h-4v14h-3v-14h-36v14h-3v-14h-4z"),
    :solid(linen, "M41 43v-8h4v-7h4v-6h8v6h4v7h4v8z"),
    :line("#e8789a", "M41 35h24 M45 28h16 M49 22h8"),
    :dot(red, 53.0, 19.0, 2.2),
    :solid("#c9843c", "M68 43q0-8 8-8t8 8z"),
  ]
  :dancer      => [
    :line(steel, "M50 0v9"),
    :dot(steel, 50.0, 15.0, 7.0),
    :line(linen, "M46 13h2 M52 12h1 M49 18h3 M38 15h-3 M62 15h3 M41 24l-2 2 M59 24l2 2 M50 27v3"),
    :solid(coal, "M67 30h18v30h-18z"),
    :dot(red, 76.0, 50.0, 6.0),
    :dot(gold, 76.0, 37.0, 3.2),
  ]
  :novelist    => [
    :solid(wood, "M34 42h40v18h-13v-15h-24v15h-3z"),
    :solid(linen, "M46 22h12v12h-12z"),
    :solid("#2f6468", "M40 42l3-7h-2v-3h22v3h-2l3 7z"),
    :dot(linen, 81.0, 48.0, 3.0),
    :dot(linen, 85.0, 47.0, 2.6),
    :dot(linen, 50.0, 57.5, 2.6),
    :solid(steel, "M77 49h12l-2 11h-8z"),
  ]
  :tailor      => [
    :line(wood, "M52 15v44 M45 59h14"),
    :solid(red, "M44 19h16l-4 13l10 20h-28l10-20z"),
    :line(gold, "M48 32h8"),
    :solid(blue, "M72 60l5-32l5 1l-5 31z"),
    :solid(green, "M80 60l3-26l5 1l-3 25z"),
  ]
  :drummer     => [
    :line(steel, "M38 60v-30 M82 60v-36"),
    :solid(gold, "M29 31q9-6 18 0z M73 23q10-4 18 3z"),
    :solid(red, "M48 27h11v8h-11z M61 27h11v8h-11z"),
    :dot(red, 60.0, 47.5, 12.5),
    :dot(linen, 60.0, 47.5, 9.5),
  ]
  :cyclist     => [
    :line(coal, "M35 49a10 10 0 1 0 0-.1z M67 49a10 10 0 1 0 0-.1z"),
    :line(red, "M45 49l7-15h16l9 15h-14l-11-15 M63 49l6-18"),
    :line(coal, "M52 34l2-6h-7 M65 30h8"),
  ]
  :inventor    => [
    :line(coal, "M60 20v-6 M50 39l-8-3l-2-9 M70 39l7 8 M55 52v7h-3 M65 52v7h3"),
    :solid(steel, "M52 20h16v13h-16z M49 35h22v18h-22z"),
    :solid(linen, "M55 24h3v4h-3z M62 24h3v4h-3z"),
    :dot(red, 60.0, 12.0, 2.5),
    :dot(gold, 60.0, 43.0, 4.0),
  ]
  :cinephile   => [
    :solid(coal, "M40 15h46v29h-21v4h-4v-4h-21z"),
    :solid("#f4b266", "M42 17h42v25h-42z"),
    :solid("#b5563c", "M42 42v-5h18l3-11h9l3 11h9v5z"),
    :line(green, "M51 38v-13 M47 28v4h8v-5"),
    :solid(wood, "M42 48h42v12h-3v-3h-36v3h-3z"),
  ]
  :grandmaster => [
    :solid(wood, "M38 41h40v3h-18v13h7v3h-18v-3h7v-13h-18z"),
    :solid(linen, "M41 41l2-7a2.5 2.5 0 1 1 3 0l2 7z M50 41l2-10l-2-5h8l-2 5l2 10z"),
    :solid(coal, "M65 41l3-9l-5 1l4-7q8 0 7 15z"),
    :solid(gold, "M74 8h12q0 7-5 8v3h3v2h-8v-2h3v-3q-5-1-5-8z"),
    :line(wood, "M71 22h18"),
  ]
  :birdkeeper  => [
    :line(wood, "M58 59v-23 M45 36h26 M50 59h16"),
    :solid(blue, "M60 30l11 21l-4-22z"),
    :solid(red, "M52 17q0-6 6-6q10 3 10 22q-16 5-16-16z"),
    :solid(gold, "M53 14q-7 1-4 8l4-3z M58 21q9 0 10 13q-10-1-10-13z"),
    :dot(coal, 56.0, 15.5, 1.1),
  ]
}

pub const bed: List<Part> = [
  :solid(wood, "M22 34h3v17h50v-9h3v18h-3v-5h-50v5h-3z M43 15h18v13h-18z"),
  :solid("#bfe0e6", "M45 17h14v9h-14z"),
  :solid(green, "M45 26l5-6l4 4l2-2l3 4z"),
  :solid(linen, "M25 51v-8q6-3 13 0v8z"),
  :solid(blue, "M38 44h37v8h-37z"),
]

pub const sleeper: List<Part> = [
  :dot("#d9a07a", 32.0, 39.5, 4.2),
  :solid(blue, "M36 46v-6q14-5 23 0q12-1 16 6z"),
]

pub const sofa: List<Part> = [
  :solid("#a8454f", "M30 37q0-3 3-3h38q3 0 3 3v14h-44z"),
  :solid("#c65b62", "M25 43h7v6h40v-6h7v14h-3v3h-3v-3h-42v3h-3v-3h-3z"),
  :line(coal, "M15 59v-30 M11 59h8"),
  :solid(gold, "M8 30l3-10h8l3 10z"),
]

pub const cat: List<Part> = [
  :solid(coal, "M54 49q-2-6 1-9q-2-2-1-8l3 2h2l3-2q1 5-1 8q6 3 5 9z"),
  :line(coal, "M65 48q6-1 4-8"),
]

pub const kitchen: List<Part> = [
  :solid("#4d8a8c", "M34 42h36v18h-36z M36 12h30v11h-30z"),
  :solid(linen, "M72 20h17v40h-17z M33 40h38v3h-38z"),
  :solid(coal, "M38 46h14v10h-14z"),
  :solid(red, "M39 33h12v7h-12z"),
  :line(steel, "M73 34h15 M75 26v4 M75 38v6 M37 33h16 M64 39v-6h-4"),
]

pub const toys: List<Part> = [
  :solid(linen, "M52 60l17-35l17 35z"),
  :solid(red, "M63 60l6-18l6 18z M33 54h6v6h-6z M24 7l4 8l4-7z M68 8l4 7l4-8z"),
  :solid(blue, "M40 54h6v6h-6z M39 9l4 7l4-7z"),
  :solid(gold, "M36 48h6v6h-6z M54 9l4 7l4-7z"),
  :line(wood, "M66 20l5 9 M72 20l-5 9 M12 4q38 10 76 0"),
]

pub const bath: List<Part> = [
  :line(steel, "M74 43v-24q0-5-6-5t-6 5 M34 55l-2 4 M68 55l2 4"),
  :solid(gold, "M42 43q-3-3 0-4l-3-1q2-5 6-2v3h6l-2 4z"),
  :solid(linen, "M23 42h56q-1 14-12 14h-32q-11 0-12-14z"),
]

pub const ladder: List<Part> = [
  :line(wood, "M90 60v-66 M97 60v-66 M90 52h7 M90 42h7 M90 32h7 M90 22h7 M90 12h7 M90 2h7"),
]

const skins = ["#f0c3a0", "#8d5a3b", "#d9a07a", "#b57a52", "#6b422c"]
const shirts = [blue, red, green, "#7a5aa6", "#d97b2f", "#2f6468", "#b04a86"]
const hair_colors = [coal, "#6b3a22", coal, "#8a8794"]

const haircuts = [
  "M15 27q-1-8 5-8q5 0 5 5q-6-2-8 4z",
  "M13 34q0-15 7-15q5 0 5 5q-6-2-7 10z",
  "M15 27q-1-4 1-6a3 3 0 1 1 3-2q6 0 6 5q-6-2-8 4z",
]

// Each number gives a different mix of looks.
pub fn person(number: Int) -> List<Part> {
  (skin, shirt) = (skins[number % skins.size], shirts[number % shirts.size])
  [
    :solid(coal, "M16 46h8v12h2v2h-5v-10h-2v10h-3z"),
    :solid(shirt, "M15 47v-11q0-5 5-5t5 5v11z"),
    :line(shirt, "M23 34l4 6l4-2"),
    :dot(skin, 32.0, 37.5, 1.6),
    :dot(skin, 20.3, 25.8, 4.8),
    :dot(coal, 22.8, 26.0, 0.7),
    :solid(hair_colors[number % hair_colors.size], haircuts[number % haircuts.size]),
  ]
}
