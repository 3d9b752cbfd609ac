// Who may see and do what. Queries and mutations ask these functions, and don't test the user
// themselves. Those that are only for managers take `Staff`.
import server/backend { User }
import ./roles { Role }

pub fn is_manager(user: User) -> Bool { user.role >= Role.manager.rank() }
