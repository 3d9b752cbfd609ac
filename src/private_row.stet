// How a claim looks inside a private row, whether it's a pickup, a code or a sale.
import server/private_rows { Private }

// Code has to ask access.stet.
pub spec fn inside<T: Copy>(row: Private<T>?) -> T? {
  stored = try row
  stored.read(private_rows.read_as(stored.owner))
}
