// The few letters that a worker writes on a bag. Both halves of a split order have the same ones.
import ../share/plan { Stop }
import ./state { State }

// There are no vowels, so that a tag never spells anything.
const letters = "BCDFGHJLMNPRSTVWXZ"

pub fn random_start() -> Int { Random.below(letters.size.pow(3)) }

// Returns the first tag from `start` on that's on no open pickup or canceled bag at these stops.
pub fn first_free(db: State, stops: [Stop], start: Int) -> Text {
  var number = start
  loop {
    tag = spelled(number)
    if stops.all(stop => db.pickups.count_by(it => it.tag_in_use, (stop.stand_id, tag)) == 0) {
      return tag
    }

    number += 1
  }
}

// A tag has three letters, and more only past the last of those.
fn spelled(number: Int) -> Text {
  var tag = "", rest = number
  while rest > 0 or tag.size < 3 {
    tag.push(letters[rest % letters.size])
    rest /= letters.size
  }

  tag
}
