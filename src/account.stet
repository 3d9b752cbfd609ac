// Joining, signing in, and a user's own account.
import calls
import server/backend { Password, Request, Session, User }
import server/email_codes
import ../share/joining { anyone_may_join }
import ./access
import ./account_mail
import ./state { database, hourly_joins_per_network, State }

pub type UserName = state.UserName

pub fn name_of(db: State, user_id: Str) -> Text { db.names.get(user_id) else "" }

// What the page needs to greet someone, and to offer them the right screens.
pub data Me { name: Text, is_manager: Bool, is_worker: Bool }

export query me(user: User, db: State) -> Me {
  Me {
    name: name_of(db, user.id),
    is_manager: access.is_manager(user),
    is_worker: access.is_worker(db, user),
  }
}

// The page calls this twice: the first call mails a code, and the second brings it. Without that, a
// stranger could take someone's address, and be given their records by a manager who goes by it.
// The function that's passed last runs in the transaction that adds the user. It can refuse them or
// save rows.
export mutation join(
  edit session: Session,
  name: UserName,
  email: Text,
  password: Password,
  code: Text?,
) by anyone {
  safe to repeat

  if not anyone_may_join { fail calls.forbidden("You need an invitation to join.") }
  account_mail.check_can_send()
  if code is none { return mail_code(session.request, email) }
  backend.sign_up_with_code(edit session, email, password, code, database, (draft, user) => {
    draft.state.names.insert(user.id, name)
  })
}

// sign_up_with_code would do this too, but its limit on each network can't be raised.
fn mail_code(request: Request, email: Str) {
  email_codes.request(
    request,
    email,
    database,
    max_hourly_per_ip: hourly_joins_per_network,
  ) catch e {
    if e.status == 429 {
      fail calls.invalid("There have been too many attempts. Try again later.")
    }

    fail e
  }
}

export mutation sign_in(edit session: Session, email: Text, password: Password) by anyone {
  safe to repeat

  backend.sign_in(edit session, email, password, database)
}

export mutation change_password(
  edit session: Session,
  user: User,
  old_password: Password,
  new_password: Password,
) {
  backend.change_password(edit session, user, old_password, new_password, database, (_, _) => {})
}
