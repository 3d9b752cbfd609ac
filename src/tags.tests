import server/private_rows { Private }
import ./pickup { Pickup }

fn tagged(stand_id: Str, tag: Str) -> Pickup {
  at = Moment.epoch()
  Pickup { order_id: "o", tag, seat: 101, stand_id, lines: [], placed_at: at, status_at: at }
}

fn hold(edit db: State, stand_id: Str, tag: Str) {
  db.pickups.insert("{stand_id} {tag}", Private("ann", tagged(stand_id, tag)))
}

fn stop_at(stand_id: Str) -> Stop { Stop { stand_id, stand_name: "", section: 101, lines: [] } }

test "a split order's tag is free at both of its stands" {
  var db = State {}
  hold(edit db, "north", "BBB")
  hold(edit db, "south", "CBB")
  hold(edit db, "east", "DBB")
  expect first_free(db, [stop_at("north")], 0) == "CBB"
  expect first_free(db, [stop_at("north"), stop_at("south")], 0) == "DBB"
}

test "a canceled bag keeps its tag until it's put back" {
  var db = State {}
  bag = tagged("north", "BBB")
    .with_status(:ready, Moment.epoch())
    .with_status(:canceled(:by_fan), Moment.epoch())
  db.pickups.put("bag", Private("ann", bag))
  expect first_free(db, [stop_at("north")], 0) == "CBB"
  expect first_free(db, [stop_at("south")], 0) == "BBB"
  db.pickups.put("bag", Private("ann", Pickup { ..bag, needs_put_back: false }))
  expect first_free(db, [stop_at("north")], 0) == "BBB"
}

test "a stand that has used every tag of three letters gets one of four" {
  var db = State {}
  for number in 0..5_832 { hold(edit db, "north", spelled(number)) }
  expect first_free(db, [stop_at("north")], each(0, 5_831)) == "BBBC"
}
