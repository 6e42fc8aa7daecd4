// Judges the rooms that a player has walled in but not linked up. If the walls are right, each
// holds one or more whole apartments, and only the list of sizes can show that it's just one.
import ../rules/answers { allows, apartment_is_inside, apartments_tile, is_among, is_same }
import ../rules/board { Board }
import ../rules/puzzle { Answer, sizes_of }
import ../rules/regions { are_all_apart, are_apart, is_region }
import ../rules/review { shape_problem }
import ./by_sizes { finished, sizes_needed }
import ./leftovers { is_finished, lists_the_rest, strike_off }

part proofs/rooms

pub data Rooms {
  // Each of these has to be one apartment. The smallest come first.
  whole: List<List<Int>> = [],

  // Each of these can tick a size off the player's list, though it might be several apartments.
  doubtful: List<List<Int>> = [],
}

// Why rooms are whole.
pub type Grounds =
  | as_many_rooms_as_sizes
  // No smaller sizes that are left on the list add up to any of these.
  | indivisible(sizes: List<Int>)

// Small rooms go first, since each that's whole leaves one size fewer to split a larger room with.
pub fn judge_rooms(board: Board) -> Rooms {
  claim every room in result.whole { is_region(board, :room, room) }
  claim every answer: Answer {
    if allows(board, answer) { are_apartments(result.whole, answer) }
  }

  var rooms = Rooms {}, left = sizes_needed(board)
  spec found = finished(board)
  by_size = regions.all(board, :room).sorted_by(it => it.size)
  prove are_all_apart(by_size)
  for done, room in by_size {
    invariant every it in rooms.whole { by_size[..done].has(it) }
    invariant every answer: Answer {
      if allows(board, answer) {
        are_apartments(rooms.whole, answer) and lists_the_rest(left, answer, found + rooms.whole)
      }
    }

    group = regions.around(board, :group, room[0])
    if group.size == room.size { continue }
    at = left.find(room.size) else continue
    if not can_add_up(left.filter(it => it < room.size), room.size) {
      prove every it in found { are_apart(room, it) } by {
        unlinked_room_is_not_found(board, room, group, it)
      }

      prove every it in rooms.whole { are_apart(room, it) }
      prove every answer: Answer {
        if allows(board, answer) {
          is_among(room, answer.apartments)
            and lists_the_rest(left.without(at), answer, found + (rooms.whole + [room]))
        }
      } by {
        indivisible_room_is_whole(board, answer, room, left, found + rooms.whole)
        strike_off(board.clues, answer, left, found + rooms.whole, room)
      }

      _ = left.remove(at)
      rooms.whole.push(room)
    } else if shape_problem(board, room) is none {
      rooms.doubtful.push(room)
    }
  }

  rooms
}

pub spec fn are_apartments(rooms: [List<Int>], answer: Answer) -> Bool {
  every room in rooms { is_among(room, answer.apartments) }
}

// Why the rooms that an argument uses are whole, or none if it uses none. A room may only be whole
// because smaller ones are, so this gives every whole room's size up to the largest that's used.
pub fn Rooms.grounds(self, board: Board, used: [List<Int>]) -> Grounds? {
  claim (result is none) == used.is_empty()

  largest = try sizes_of(used).max()
  if regions.all(board, :room).size == board.clues.sizes.size {
    return Grounds.as_many_rooms_as_sizes
  }

  Grounds.indivisible(Set.of(sizes_of(@whole).filter(it => it <= largest)).keys())
}

// Whether some of these sizes, each used at most once, make the total.
pub fn can_add_up(sizes: [Int], total: Int) -> Bool {
  claim if makes(sizes, total) { result }

  var sums = Set.of([0])
  for done, size in sizes {
    invariant every it in 0..=total {
      if makes(sizes[..done], it) { sums.has(it) }
    }

    earlier = sums.keys()
    for at, sum in earlier {
      invariant every it in earlier { sums.has(it) }
      invariant every it in earlier[..at] {
        Int.min_value() <= it + size <= Int.max_value() and sums.has(it + size)
      }

      sums.add(sum + size)
    }
  }

  sums.has(total)
}

pub spec fn makes(sizes: [Int], total: Int) -> Bool {
  claim if result { total >= 0 }

  last = sizes.last() else return total == 0
  rest = sizes[..sizes.size - 1]
  makes(rest, total) or (last >= 0 and makes(rest, total - last))
}
