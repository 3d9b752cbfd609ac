// Where a fan is sent, and what they collect there.
import json { Json }
import ./bag { Quantity }
import ./goods { Color, ItemSize, Kind, Price, Sku, Usd }
import ./ring { Section }

// A line has its product's name and price as they were when it was ordered.
pub data Line {
  key sku: Sku,
  name: Text,
  kind: Kind,
  color: Color,
  price: Price,
  quantity: Quantity,
}

pub Line is Json

pub data Stop { key stand_id: Text, stand_name: Text, section: Section, lines: List<Line> }

pub data Plan { seat: Section, stops: List<Stop> }

pub fn Line.amount(self) -> Usd { Usd(@price) * @quantity }

pub fn total(lines: [Line]) -> Usd { lines.sum(line => line.amount()) }

pub fn Plan.total(self) -> Usd { @stops.sum(stop => total(stop.lines)) }

pub fn item_name(product_name: Str, size: ItemSize) -> Text {
  if size is :one_size { product_name } else { "{product_name} ({size.label})" }
}

pub fn Line.label(self) -> Text { item_name(@name, @sku.size) }

pub fn summary(lines: [Line]) -> Text {
  lines.map(line => "{line.quantity} × {line.label()}").join(", ")
}
