// Judges the rooms that a player has walled in but not linked up. If the walls are right, each
// holds one or more whole apartments, and only the list of sizes can show that it's just one.
import ../rules/board { Board }
import ../rules/puzzle { sizes_of }
import ../rules/regions
import ../rules/review { shape_problem }
import ./by_sizes { sizes_needed }

pub data Rooms {
  // Each of these has to be one apartment. The smallest come first.
  whole: List<List<Int>> = [],

  // Each of these can tick a size off the player's list, though it might be several apartments.
  doubtful: List<List<Int>> = [],
}

// Why rooms are whole.
pub type Grounds =
  | as_many_rooms_as_sizes
  // No smaller sizes that are left on the list add up to any of these.
  | indivisible(sizes: List<Int>)

// Small rooms go first, since each that's whole leaves one size fewer to split a larger room with.
pub fn judge_rooms(board: Board) -> Rooms {
  var rooms = Rooms {}, left = sizes_needed(board)
  for room in regions.all(board, :room).sorted_by(it => it.size) {
    if regions.around(board, :group, room[0]).size == room.size { continue }
    at = left.find(room.size) else continue
    if not can_add_up(left.filter(it => it < room.size), room.size) {
      _ = left.remove(at)
      rooms.whole.push(room)
    } else if shape_problem(board, room) is none {
      rooms.doubtful.push(room)
    }
  }

  rooms
}

// Why the rooms of this size are whole, along with the smaller ones that this may rest on.
pub fn Rooms.grounds(self, board: Board, size: Int) -> Grounds {
  if regions.all(board, :room).size == board.clues.sizes.size { return :as_many_rooms_as_sizes }
  :indivisible(Set.of(sizes_of(@whole).filter(it => it <= size)).keys())
}

// Whether some of these sizes, each used at most once, make the total.
fn can_add_up(sizes: [Int], total: Int) -> Bool {
  var sums = Set.of([0])
  for size in sizes {
    for sum in sums.keys() { sums.add(sum + size) }
  }

  sums.has(total)
}
