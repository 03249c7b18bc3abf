// Builds finding aids for the tests. It's a plain module so that the scripts in test/ and slow/ can
// import it too.
import findingaid { Insertion, Key, Move, RunItem, first_keys, insert, pack }

// The place of one parent for each level. The collections' is empty.
pub const parent_places: List<List<Int>> = [[], [7], [7, 2], [7, 2, 1], [7, 2, 1, 14]]

pub fn parent_at(place: [Int]) -> Key? {
  if place.is_empty() { none } else { pack(place) }
}

pub fn box(number: Int) -> Key { pack([7, 2, 1, number]) }

pub fn boxes(numbers: [Int]) -> List<Key> { numbers.map(box) }

pub fn folder(box_number: Int, number: Int) -> Key { pack([7, 2, 1, box_number, number]) }

pub fn spaced_boxes(count: Size, step: Int) -> List<Key> {
  List.filled_by(count, index => box((index + 1) * step))
}

pub fn insert_box(numbers: [Int], at: Int) -> Insertion {
  insert(pack([7, 2, 1]), boxes(numbers), at)
}

pub fn new_items(count: Size) -> List<RunItem> { List.filled(count, RunItem.new) }

// Returns a whole finding aid of first keys, from front to back, with count children to a parent.
pub fn full_tree(count: Size) -> List<Key> {
  var keys = List<Key>()
  add_descendants(none, count, edit keys)
  keys
}

fn add_descendants(parent: Key?, count: Size, edit keys: List<Key>) {
  // allow(may-not-terminate): Each call is a level deeper, and folders are the last.
  for key in first_keys(parent, count) {
    keys.push(key)
    if key.level() != :folder { add_descendants(key, count, edit keys) }
  }
}

// Inserts a sibling, and returns the moves that made room for it.
pub fn add_sibling(parent: Key?, edit siblings: List<Key>, at: Int) -> List<Move> {
  match insert(parent, siblings, at) {
    :fits(key) => {
      siblings.insert(at, key)
      []
    }
    :needs_renumbering(key, renumbering) => {
      for index, move in renumbering.moves { siblings[renumbering.start + index] = move.to }
      siblings.insert(at, key)
      renumbering.moves
    }
  }
}
