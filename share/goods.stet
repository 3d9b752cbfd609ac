// The words for merchandise, which both the server and the page use.
import json { Json }

pub type Usd = Decimal(2)
pub type Price = Usd where 0.01 <= it <= 9_999.99, "Enter a price from 0.01 to 9999.99."
pub type Count = Int where 0 <= it <= 99_999, "Enter a count from 0 to 99999."

// One size of one product, which is what a stand counts and a fan asks for.
pub data Sku { product_id: Text, size: ItemSize }

pub Sku is Json

pub table ItemSize | label: Str {
  one_size         | "One size"
  youth_s          | "Youth S"
  youth_m          | "Youth M"
  youth_l          | "Youth L"
  xs               | "XS"
  s                | "S"
  m                | "M"
  l                | "L"
  xl               | "XL"
  xxl              | "2XL"
  xxxl             | "3XL"
}

pub table Kind | label: Str {
  jersey       | "Jersey"
  tee          | "T-shirt"
  hoodie       | "Hoodie"
  cap          | "Cap"
  beanie       | "Beanie"
  scarf        | "Scarf"
  pennant      | "Pennant"
  mug          | "Mug"
  other        | "Something else"
}

pub table Color | label: Str | main: Literal | trim: Literal {
  navy          | "Navy"     | "#1b2f6b"     | "#fbbf24"
  blue          | "Blue"     | "#2f6fed"     | "#ffffff"
  red           | "Red"      | "#cf2e2e"     | "#ffffff"
  green         | "Green"    | "#1c7c47"     | "#ffffff"
  gold          | "Gold"     | "#f5b81c"     | "#1b2f6b"
  orange        | "Orange"   | "#ee7220"     | "#ffffff"
  purple        | "Purple"   | "#6436a8"     | "#fbbf24"
  black         | "Black"    | "#26282e"     | "#ffffff"
  white         | "White"    | "#ffffff"     | "#1b2f6b"
}
