// A page takes a call for another try at one whose reply was lost if their arguments are the same.
// So a mutation that someone could mean twice takes one of these, and ignores it. The page sends
// the same one only for a repeat, as site/src/entries.stet says.
pub type EntryId = Text
