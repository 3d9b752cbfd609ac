// How the page tells a new entry from another try at one whose reply was lost.
//
// Stet takes a call for a repeat if all its arguments are the same, and then doesn't save it again.
// So an entry keeps its EntryId for just as long as a press should repeat it:
// - A button or a menu item has nothing entered, so each press passes a `new_entry_id()`.
// - A dialog has an `EntryIdField`, whose id lasts until it's closed.
// - A move outlasts its dialog, so its id is in its draft, and lasts until anything is entered.
// - A sale's lasts while what was sent is still picked, as sale_in_progress.stet says.
//
// A count needs none, since its product's `events` are among its arguments. An order has its bag's
// id from my_bag.stet, which the server checks.
import page
import ../../share/entry_id { EntryId }

pub fn new_entry_id() -> EntryId { page.uuid() }

pub view EntryIdField() {
  var entry_id = new_entry_id()

  <input type="hidden" name="entry_id" value={@entry_id}/>
}

// A form's `key` says which record it's for, so that what was typed is only put back into that one.
// This is the key of a form that's always for the same thing, such as a new stand or the sections.
pub const fixed_key = 1
