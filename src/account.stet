// Signing up, signing in, and a user's own account.
import server/backend { Password, Session, Tx, User }
import ./access
import ./account_mail
import ./state { database, State }

pub type UserName = state.UserName

pub fn name_of(db: State, user_id: Str) -> Text { db.names.get(user_id) else "" }

export query my_name(user: User, db: State) -> Text { name_of(db, user.id) }

// Staff is Stet's word for the office. This keeps it because its name is part of a route.
export query is_staff(user: User) -> Bool { access.is_office(user.role) }

export query is_admin(user: User) -> Bool { access.is_admin(user.role) }

// These are for reminders and results. Word of a reset always goes.
export query wants_emails(user: User, db: State) -> Bool { not db.unsubscribed.has(user.id) }

export mutation set_wants_emails(_: User, edit db: State, edit tx: Tx, is_wanted: Bool) {
  if is_wanted { db.unsubscribed.remove(tx.user_id) } else { db.unsubscribed.put(tx.user_id, ()) }
}

// Creates an account, which anyone may do. Joining a household is `homes.join`. The page calls this
// twice: the first call mails a code, and the second brings it. Without that, a stranger could take
// a neighbor's address, and be let in by a household that goes by it.
export mutation join(
  edit session: Session,
  name: UserName,
  email: Text,
  password: Password,
  code: Text?,
) by anyone {
  safe to repeat

  account_mail.check_can_send()
  backend.sign_up_with_code(edit session, email, password, code, database, (draft, user) => {
    draft.state.names.insert(user.id, name)
  })
}

export mutation sign_in(edit session: Session, email: Text, password: Password) by anyone {
  safe to repeat

  backend.sign_in(edit session, email, password, database)
}

export mutation change_password(
  edit session: Session,
  user: User,
  old_password: Password,
  new_password: Password,
) {
  backend.change_password(edit session, user, old_password, new_password, database, (_, _) => {})
}
