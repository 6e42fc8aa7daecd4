// Why a room that the list can't split is one apartment.
part of rooms

proof fn unlinked_room_is_not_found(board: Board, room: [Int], group: [Int], found: [Int]) {
  require is_region(board, :room, room) and is_finished(board, found)
  require is_region(board, :group, group) and group[0] == room[0] and group.size != room.size
  claim are_apart(room, found)

  if not are_apart(room, found) {
    regions.overlap_is_whole(board, :room, room, found)
    regions.overlap_is_whole(board, :group, group, found)
  }
}

// The apartments in a room fill it, and are all still on the list. If each were smaller than the
// room, their sizes would add up to it.
pub proof fn indivisible_room_is_whole(
  board: Board,
  answer: Answer,
  room: [Int],
  left: [Int],
  found: [List<Int>],
) {
  require allows(board, answer) and is_region(board, :room, room)
  require lists_the_rest(left, answer, found) and (every it in found { are_apart(room, it) })
  require not makes(left.filter(it => it < room.size), room.size)
  claim is_among(room, answer.apartments)

  apartments_tile(board.clues, answer)
  prove every apartment in answer.apartments {
    are_apart(apartment, room) or (every window in apartment { room.has(window) })
  } by {
    apartment_is_inside(board, answer, apartment, room)
  }

  spec tenants = answer.apartments.filter(it => not are_apart(it, room))
  prove every it in tenants { it.size < room.size or is_same(it, room) } by {
    pigeonhole(it, window => window, room)
  }

  if every it in tenants { it.size < room.size } {
    spec smaller = left.filter(it => it < room.size)
    spec parts = tenant_sizes(answer.apartments, room)
    tenants_fill_the_room(answer.apartments, room)
    prove every size: Int { parts.count_of(size) <= smaller.count_of(size) } by {
      tenants_are_unfound(answer.apartments, room, found, size)
      filter_keeps_count(left, room.size, size)
    }

    parts_make_their_sum(smaller, parts)
  }
}

spec fn tenant_sizes(apartments: [List<Int>], room: [Int]) -> [Int] {
  apartments.filter(it => not are_apart(it, room)).map(it => Int(it.size))
}

proof fn tenants_fill_the_room(apartments: [List<Int>], room: [Int]) {
  require room.all_distinct(it => it) and are_all_apart(apartments)
  require every apartment in apartments {
    apartment.all_distinct(it => it)
      and (are_apart(apartment, room) or (every window in apartment { room.has(window) }))
  }

  claim tenant_sizes(apartments, room).sum()
    == room.count(window => apartments.any(it => it.has(window)))

  if apartments.last() is some(last) {
    spec rest = apartments[..apartments.size - 1]
    tenants_fill_the_room(rest, room)
    spec inside = room.filter(window => last.has(window))
    if not are_apart(last, room) {
      pigeonhole(inside, it => it, last)
      pigeonhole(last, it => it, inside)
    }

    prove inside.size == if are_apart(last, room) { 0 } else { last.size }
    count_adds(
      room,
      window => apartments.any(it => it.has(window)),
      window => rest.any(it => it.has(window)),
      window => last.has(window),
    )
  }
}

proof fn count_adds(
  windows: [Int],
  all: fn(Int) -> Bool,
  one: fn(Int) -> Bool,
  other: fn(Int) -> Bool,
) {
  require every window in windows { Int(all(window)) == Int(one(window)) + Int(other(window)) }
  claim windows.count(all) == windows.count(one) + windows.count(other)

  if windows.size > 0 { count_adds(windows[..windows.size - 1], all, one, other) }
}

proof fn tenants_are_unfound(apartments: [List<Int>], room: [Int], found: [List<Int>], size: Int) {
  require every it in found { are_apart(room, it) }
  claim tenant_sizes(apartments, room).count_of(size)
    <= apartments.filter(it => it.size == size and not is_among(it, found)).size

  if apartments.last() is some(last) {
    tenants_are_unfound(apartments[..apartments.size - 1], room, found, size)
  }
}

proof fn filter_keeps_count(sizes: [Int], limit: Int, size: Int) {
  claim if size < limit {
    sizes.filter(it => it < limit).count_of(size) == sizes.count_of(size)
  }

  if sizes.size > 0 { filter_keeps_count(sizes[..sizes.size - 1], limit, size) }
}

// `makes` overlooks no way to draw sizes from the list, in whatever order.
proof fn parts_make_their_sum(sizes: [Int], parts: [Int]) {
  require every it in parts { it >= 0 and parts.count_of(it) <= sizes.count_of(it) }
  claim makes(sizes, parts.sum())

  if sizes.last() is some(last) {
    spec rest = sizes[..sizes.size - 1]
    if parts.find(last) is some(at) {
      parts_make_their_sum(rest, parts.without(at))
    } else {
      parts_make_their_sum(rest, parts)
    }
  }
}
