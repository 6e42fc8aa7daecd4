import ../logic/generator { most_apartments }
import ../rules/samples { first_tower }

expect min(Pursuit.all.size, min(surnames.size, given_names.size / 2)) >= most_apartments

test "each apartment gets its own household, with that apartment's lights" {
  households = move_in(Address {}, first_tower().answer)
  expect Set.of(households.map(it => it.pursuit)).size == 5
  expect households[1].windows == [3, 7] and households[1].evening == [true, false, true]
}

test "nobody is asleep who's about to come home" {
  late = Household {
    number: 1,
    name: "",
    pursuit: :reader,
    windows: [],
    evening: [true, false, false, true],
  }

  early = Household { ..late, evening: [true, false, false, false] }
  expect [0, 1, 2, 3].map(it => late.presence(it).name) == ["awake", "out", "out", "awake"]
  expect [0, 1, 2, 3].map(it => early.presence(it).name) == ["awake", "out", "asleep", "asleep"]
  expect late.story(3) == "It was not the vicar."
}
