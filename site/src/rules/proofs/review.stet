// Why a win, a floor's tally and a broken rule mean what they say.
part of review

// There are as many rooms as apartments, and each room needs one of its own, so none has two.
proof fn no_room_hides_a_wall(board: Board, drawn: Answer, answer: Answer) {
  require obeys_rules(board.clues, drawn) and drawn.lights == board.lights
  require every room in drawn.apartments { is_region(board, :room, room) }
  require allows(board, answer)
  claim is_same_answer(answer, drawn)

  spec rooms = drawn.apartments
  apartments_tile(board.clues, drawn)
  apartments_tile(board.clues, answer)
  prove every room in rooms {
    every apartment in answer.apartments {
      every window in apartment { room.has(window) == room.has(apartment[0]) }
    }
  } by {
    apartment_is_inside(board, answer, apartment, room)
  }

  each_room_has_one(rooms, answer.apartments)
  prove every a: Int {
    every b: Int { answer.are_together(a, b) == drawn.are_together(a, b) }
  }
}

proof fn each_room_has_one(rooms: [List<Int>], apartments: [List<Int>]) {
  require rooms.size >= apartments.size and regions.are_all_apart(rooms)
  require every room in rooms {
    room.size > 0
      and (every window in room {
        any it in apartments { it.has(window) }
      })
  }

  require every room in rooms {
    every apartment in apartments {
      every window in apartment { room.has(window) == room.has(apartment[0]) }
    }
  }

  claim every room in rooms {
    every apartment in apartments {
      regions.are_apart(room, apartment)
        or (every window: Int { room.has(window) == apartment.has(window) })
    }
  }

  claim every apartment in apartments { apartment.size > 0 }

  prove every room in rooms {
    0 <= first_tenant(room, apartments) < apartments.size
      and apartments[first_tenant(room, apartments)].has(room[0])
  }

  pigeonhole_in_range(rooms, it => first_tenant(it, apartments), 0, apartments.size)
  prove every room in rooms {
    every at, apartment in apartments {
      regions.are_apart(room, apartment) or at == first_tenant(room, apartments)
    }
  } by {
    prove any it in rooms { first_tenant(it, apartments) == at }
  }
}

spec fn first_tenant(room: [Int], apartments: [List<Int>]) -> Int {
  apartments.find_where(it => it.has(room.first() else -1)) else -1
}

proof fn unknowns_make_up_the_total(windows: [Int], shown: [Light], full: [Light]) {
  require fills_in(shown, full)

  spec lit = turning(:lit, windows, shown, full).size
  spec dark = turning(:dark, windows, shown, full).size
  claim count_showing(:lit, windows, full) == count_showing(:lit, windows, shown) + lit
  claim count_showing(:unknown, windows, shown) == lit + dark

  if windows.size > 0 {
    unknowns_make_up_the_total(windows[..windows.size - 1], shown, full)
  }
}

proof fn full_drawing_obeys_rules(board: Board, drawn: Answer, answer: Answer) {
  require shows_all_of(board, answer) and drawn.lights == board.lights
  require every room in drawn.apartments { is_region(board, :room, room) }
  require regions.are_all_apart(drawn.apartments)
  require every window in 0..board.clues.grid.size() { drawn.are_together(window, window) }
  claim obeys_rules(board.clues, drawn)

  spec rooms = drawn.apartments
  apartments_tile(board.clues, answer)
  prove every room in rooms { is_among(room, answer.apartments) } by {
    room_is_an_apartment(board, answer, room)
  }

  prove every apartment in answer.apartments { is_among(apartment, rooms) } by {
    prove drawn.are_together(apartment[0], apartment[0])
  }

  same_plan_has_same_sizes(rooms, answer.apartments)
  prove every window in 0..board.clues.grid.size() { rooms.count(it => it.has(window)) == 1 } by {
    is_in_one_room(rooms, window)
  }

  prove every lights in answer.lights {
    every room in rooms { switches_together(room, lights) }
  }
}

proof fn room_is_an_apartment(board: Board, answer: Answer, room: [Int]) {
  require shows_all_of(board, answer) and is_region(board, :room, room)
  claim is_among(room, answer.apartments)

  spec home = home_of(answer, room[0])
  apartments_tile(board.clues, answer)
  apartment_is_inside(board, answer, home, room)
  prove every window in home { regions.has_all_ways_out(board, :room, home, window) }
  regions.is_all_in_or_all_out(board, :room, room, home)
  pigeonhole(room, it => it, home)
  pigeonhole(home, it => it, room)
  prove is_same(home, room)
}

proof fn is_in_one_room(rooms: [List<Int>], window: Int) {
  require regions.are_all_apart(rooms)
  claim rooms.count(it => it.has(window)) == Int(rooms.any(it => it.has(window)))

  if rooms.size > 0 { is_in_one_room(rooms[..rooms.size - 1], window) }
}

proof fn same_plan_has_same_sizes(rooms: [List<Int>], apartments: [List<Int>]) {
  require regions.are_all_apart(rooms) and regions.are_all_apart(apartments)
  require every room in rooms { room.size > 0 and is_among(room, apartments) }
  require every apartment in apartments { is_among(apartment, rooms) }
  claim is_permutation(rooms.map(it => Int(it.size)), apartments.map(it => Int(it.size)))

  if rooms.last() is some(last) {
    spec rest = rooms[..rooms.size - 1]
    spec at = apartments.find_where(it => is_same(it, last)) else 0
    prove is_same(apartments[at], last) and apartments[at].has(last[0])
    prove every room in rest { not is_same(apartments[at], room) }
    prove every i, apartment in apartments { i == at or not is_same(last, apartment) }
    same_plan_has_same_sizes(rest, apartments.without(at))
    prove apartments.without(at).map(it => Int(it.size))
      == apartments.map(it => Int(it.size)).without(at)
  }
}

proof fn group_has_a_home(board: Board, answer: Answer, group: [Int]) {
  require allows(board, answer) and is_region(board, :group, group)
  claim is_in_one_apartment(group, answer)
  claim any size in board.clues.sizes { size >= group.size }

  spec home = home_of(answer, group[0])
  apartments_tile(board.clues, answer)
  group_is_inside(board, answer, group, home)
  pigeonhole(group, it => it, home)
  prove board.clues.sizes.has(home.size)
}

spec fn match_the_list(board: Board, rooms: [List<Int>]) -> Bool {
  (every room in rooms { shape_problem(board, room) is none })
    and (every size: Int { of_size(rooms, size) == board.clues.sizes.count_of(size) })
}

spec fn of_size(rooms: [List<Int>], size: Int) -> Int { rooms.count(it => it.size == size) }

spec fn unticked(listed: [Listing], size: Int) -> Int {
  listed.count(it => it.size == size and it.room is none)
}

// With at least as many rooms as sizes, each room is one apartment.
pub proof fn enough_rooms_match_the_list(board: Board, answer: Answer, rooms: [List<Int>]) {
  require allows(board, answer) and rooms.size >= board.clues.sizes.size
  require regions.are_all_apart(rooms) and (every room in rooms { is_region(board, :room, room) })
  require every window in 0..board.clues.grid.size() {
    any room in rooms { room.has(window) }
  }

  claim match_the_list(board, rooms)
  claim every room in rooms { is_among(room, answer.apartments) }

  apartments_tile(board.clues, answer)
  prove every room in rooms {
    every apartment in answer.apartments {
      every window in apartment { room.has(window) == room.has(apartment[0]) }
    }
  } by {
    apartment_is_inside(board, answer, apartment, room)
  }

  each_room_has_one(rooms, answer.apartments)
  prove every room in rooms {
    every apartment in answer.apartments {
      regions.are_apart(room, apartment) or is_same(room, apartment)
    }
  } by {
    if not regions.are_apart(room, apartment) {
      pigeonhole(room, it => it, apartment)
      pigeonhole(apartment, it => it, room)
    }
  }

  prove every room in rooms { is_among(room, answer.apartments) } by {
    prove any it in answer.apartments { it.has(room[0]) }
  }

  prove every apartment in answer.apartments { is_among(apartment, rooms) } by {
    prove any it in rooms { it.has(apartment[0]) }
  }

  same_plan_has_same_sizes(rooms, answer.apartments)
}
