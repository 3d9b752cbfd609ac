import server/private_rows { Private }
import ./pickup { Pickup }

fn hold(edit db: State, stand_id: Str, tag: Str) {
  at = Moment.epoch()
  held = Pickup { order_id: "o", tag, seat: 101, stand_id, lines: [], placed_at: at, status_at: at }
  db.pickups.insert("{stand_id} {tag}", Private("ann", held))
}

fn stop_at(stand_id: Str) -> Stop { Stop { stand_id, stand_name: "", section: 101, lines: [] } }

test "a split order's tag is free at both of its stands" {
  var db = State {}
  hold(edit db, "north", "BBB")
  hold(edit db, "south", "CBB")
  hold(edit db, "east", "DBB")
  expect first_free(db, [stop_at("north")], 0) == "CBB"
  expect first_free(db, [stop_at("north"), stop_at("south")], 0) == "DBB"
}

test "a stand that has used every tag of three letters gets one of four" {
  var db = State {}
  for number in 0..5_832 { hold(edit db, "north", spelled(number)) }
  expect first_free(db, [stop_at("north")], each(0, 5_831)) == "BBBC"
}
