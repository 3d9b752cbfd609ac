// How goods leave a stand's shelves at a handover or a sale, and come back at a void.
import ../share/goods { Count }
import ../share/plan { Line }
import ./shelf { Shelf, Shelves, shelf_key }
import ./shelf_spec { are_taken, keep_recounts_and_reports }

pub fn take_goods(edit shelves: Shelves, stand_id: Str, lines: [Line]) {
  claim are_taken(old shelves, shelves, stand_id, lines)
  claim keep_recounts_and_reports(old shelves, shelves)

  for done, line in lines {
    invariant are_taken(old shelves, shelves, stand_id, lines[..done])
    invariant keep_recounts_and_reports(old shelves, shelves)

    key = shelf_key(stand_id, line.sku)
    shelf = shelves.get(key) else Shelf {}
    on_hand = Count.of(shelf.on_hand - line.quantity) else panic("a stand has all that it holds")
    shelves.put(key, Shelf { ..shelf, on_hand })
  }
}

pub fn return_goods(edit shelves: Shelves, stand_id: Str, lines: [Line]) {
  // Taking the lines again would bring the counts back to where they were.
  claim are_taken(shelves, old shelves, stand_id, lines)
  claim keep_recounts_and_reports(old shelves, shelves)

  for done, line in lines {
    invariant are_taken(shelves, old shelves, stand_id, lines[..done])
    invariant keep_recounts_and_reports(old shelves, shelves)

    key = shelf_key(stand_id, line.sku)
    shelf = shelves.get(key) else Shelf {}
    on_hand = Count.of(shelf.on_hand + line.quantity) else panic("a move leaves room for voids")
    shelves.put(key, Shelf { ..shelf, on_hand })
  }
}
