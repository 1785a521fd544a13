// Joining, signing in, and a user's own account.
import calls { Edit }
import unicode
import server/backend { Password, Session, Tx, User }
import ./access
import ./account_mail
import ./roles { Role }
import ./state { database, State }

pub type UserName = state.UserName

pub fn name_of(db: State, user_id: Str) -> Text { db.names.get(user_id) else "" }

pub data Me { name: Text, role: Role, may_record: Bool, is_in_charge: Bool }

// Returns none for a visitor.
export query me(user: User?, db: State) -> Me? by anyone {
  member = try user
  Me {
    name: name_of(db, member.id),
    role: roles.with_rank(member.role),
    may_record: access.may_record(user),
    is_in_charge: access.is_in_charge(user),
  }
}

export query my_name(user: User, db: State) -> Text { name_of(db, user.id) }

// Editions and journal entries keep the name that their author had at the time.
export mutation rename(
  user: User,
  edit db: State,
  edit tx: Tx,
  change: Edit<UserName>,
) -> UserName {
  saved = db.names.get(tx.user_id) else fail calls.not_found()
  name = change.over(saved)
  key = unicode.name_key(name)
  if name != saved
      and access.colleagues(tx, user).any(id => unicode.name_key(name_of(db, id)) == key) {
    fail calls.invalid("Someone else on the team has that name.")
  }

  db.names.put(tx.user_id, name)
  name
}

// The page calls this twice: the first call mails a code, and the second brings it. Without that, a
// stranger could take someone's address, and be given a role by someone who goes by it. The
// function that's passed last runs in the transaction that adds the user. It can refuse them or
// save rows.
export mutation join(
  edit session: Session,
  name: UserName,
  email: Text,
  password: Password,
  code: Text?,
) by anyone {
  safe to repeat

  account_mail.check_can_send()
  backend.sign_up_with_code(edit session, email, password, code, database, (draft, user) => {
    draft.state.names.insert(user.id, name)
  })
}

export mutation sign_in(edit session: Session, email: Text, password: Password) by anyone {
  safe to repeat

  backend.sign_in(edit session, email, password, database)
}

export mutation change_password(
  edit session: Session,
  user: User,
  old_password: Password,
  new_password: Password,
) {
  backend.change_password(edit session, user, old_password, new_password, database, (_, _) => {})
}
