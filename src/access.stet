// Who may see and do what. Queries and mutations ask these functions, and don't test the user
// themselves. Those that are only for managers take `Staff`.
import server/backend { User }
import server/private_rows { Private }
import ./roles { Role }

pub fn is_manager(user: User) -> Bool { user.role >= Role.manager.rank() }

// Returns none if the row is someone else's. This is the only way to read a code.
pub fn own<T>(user: User, stored: Private<T>) -> read T? {
  from stored

  claim if result is not none { stored.owner == user.id }

  stored.read(private_rows.read_as(user.id))
}
