// What a fan asks for. The limits keep one fan from tying up a stand's stock.
import json { Json }
import ./goods { Sku }

pub const max_quantity = 10
pub const max_lines = 12

pub type Quantity = Int where 1 <= it <= max_quantity, "Order from 1 to 10 of each item."

pub data BagLine { sku: Sku, quantity: Quantity }

pub BagLine is Json
