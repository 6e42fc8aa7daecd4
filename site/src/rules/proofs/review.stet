// Why a win and a floor's tally mean what they say.
part of review

// There are as many rooms as apartments, and each room needs one of its own, so none has two.
proof fn no_room_hides_a_wall(board: Board, drawn: Answer, answer: Answer) {
  require obeys_rules(board.clues, drawn) and drawn.lights == board.lights
  require every room in drawn.apartments { is_region(board, :room, room) }
  require allows(board, answer)
  claim is_same_answer(answer, drawn)

  spec rooms = drawn.apartments
  apartments_tile(board.clues, drawn)
  apartments_tile(board.clues, answer)
  permutation_size(sizes_of(rooms), board.clues.sizes)
  permutation_size(sizes_of(answer.apartments), board.clues.sizes)
  prove every room in rooms {
    every apartment in answer.apartments {
      every window in apartment { room.has(window) == room.has(apartment[0]) }
    }
  } by {
    apartment_is_inside(board, answer, apartment, room)
  }

  each_room_has_one(rooms, answer.apartments)
  prove every a: Int {
    every b: Int { answer.are_together(a, b) == drawn.are_together(a, b) }
  }

  prove every hour, lights in board.lights { answer.lights[hour] == lights }
}

proof fn each_room_has_one(rooms: [List<Int>], apartments: [List<Int>]) {
  require rooms.size == apartments.size and regions.are_all_apart(rooms)
  require every room in rooms {
    room.size > 0
      and (every window in room {
        any it in apartments { it.has(window) }
      })
  }

  require every room in rooms {
    every apartment in apartments {
      every window in apartment { room.has(window) == room.has(apartment[0]) }
    }
  }

  claim every room in rooms {
    every apartment in apartments {
      regions.are_apart(room, apartment)
        or (every window: Int { room.has(window) == apartment.has(window) })
    }
  }

  prove every room in rooms {
    0 <= first_tenant(room, apartments) < apartments.size
      and apartments[first_tenant(room, apartments)].has(room[0])
  }

  prove rooms.all_distinct(it => first_tenant(it, apartments))

  pigeonhole_in_range(rooms, it => first_tenant(it, apartments), 0, apartments.size)
  prove every room in rooms {
    every at, apartment in apartments {
      regions.are_apart(room, apartment) or at == first_tenant(room, apartments)
    }
  } by {
    prove any it in rooms { first_tenant(it, apartments) == at }
  }
}

spec fn first_tenant(room: [Int], apartments: [List<Int>]) -> Int {
  apartments.find_where(it => it.has(room.first() else -1)) else -1
}

proof fn unknowns_make_up_the_total(windows: [Int], shown: [Light], full: [Light]) {
  require fills_in(shown, full)

  spec lit = turning(:lit, windows, shown, full).size
  spec dark = turning(:dark, windows, shown, full).size
  claim count_showing(:lit, windows, full) == count_showing(:lit, windows, shown) + lit
  claim count_showing(:unknown, windows, shown) == lit + dark

  if windows.size > 0 {
    unknowns_make_up_the_total(windows[..windows.size - 1], shown, full)
  }
}
