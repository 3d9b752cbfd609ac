// A move is some of one item, which a runner took from one stand to another. Its row is how the
// rules tell those two changes of count from any others.
import ../share/goods { Sku }

pub type MoveQuantity = Int where 1 <= it <= 99_999, "Enter a whole number from 1 to 99999."

pub data Move { sku: Sku, from_id: Text, to_id: Text, quantity: MoveQuantity }
