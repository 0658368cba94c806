// Joining, signing in, and a user's own account.
import calls { CallError, Edit }
import server/backend { Password, Session, Tx, User }
import ../share/joining { anyone_may_join }
import ../share/typed { Typed }
import ./access
import ./account_mail
import ./state { database, State }

pub type UserName = state.UserName

pub fn name_of(db: State, user_id: Str) -> Typed { Typed(db.names.get(user_id) else "") }

// Someone who has been invited isn't disabled, even before they accept.
pub fn is_disabled(tx: Tx, user_id: Str) -> Bool { tx.members.get(user_id)?.disabled == true }

// What a trainer is told, in place of charging someone who can't object.
pub fn disabled(harm: Str) -> CallError {
  calls.invalid("This client's account is disabled, so they {harm}. Enable it first.")
}

pub data Me { name: UserName, is_trainer: Bool }

// The name isn't a Typed, since a form edits it. Stet's forms quote a value that has changed, so it
// has to come without its direction controls.
export query me(user: User, db: State) -> Me {
  saved = db.names.get(user.id) else panic("every account is given a name")
  name: UserName = UserName.of(Typed(saved).without_controls()) else "Unnamed"
  Me { name, is_trainer: access.is_trainer(user) }
}

export mutation rename(user: User, edit db: State, name: Edit<UserName>) -> UserName {
  new_name = name.over(me(user, db).name)
  db.names.put(user.id, new_name)
  me(user, db).name
}

// The page calls this twice: the first call mails a code, and the second brings it. Without that, a
// stranger could take someone's address, and be given their packs by a trainer who goes by it. The
// function that's passed last runs in the transaction that adds the user. It can refuse them or
// save rows.
export mutation join(
  edit session: Session,
  name: UserName,
  email: Text,
  password: Password,
  code: Text?,
) by anyone {
  safe to repeat

  if not anyone_may_join { fail calls.forbidden("You need an invitation to join.") }
  account_mail.check_can_send()
  backend.sign_up_with_code(edit session, email, password, code, database, (draft, user) => {
    draft.state.names.insert(user.id, name)
  })
}

export mutation sign_in(edit session: Session, email: Text, password: Password) by anyone {
  safe to repeat

  backend.sign_in(edit session, email, password, database)
}

export mutation change_password(
  edit session: Session,
  user: User,
  old_password: Password,
  new_password: Password,
) {
  backend.change_password(edit session, user, old_password, new_password, database, (_, _) => {})
}
