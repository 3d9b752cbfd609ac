// Either the till or the server may be the first to notice this.
pub const terms_changed =
  "A price, a product or your stand has just changed. Check the sale, and record it again."
