// Signing in, and a user's own account. People join by invitation, in people.stet.
import server/backend { Password, Session, User }
import server/members { Members }
import ./access
import ./state { database, State }

pub fn name_of(db: State, user_id: Str) -> Text { db.names.get(user_id) else "" }

pub fn disabled_ids(accounts: Members) -> Set<Text> {
  Set.of(accounts.list().items.filter(member => member.disabled).map(member => copy member.id))
}

pub data Me { name: Text, is_staff: Bool, is_admin: Bool, may_make_offers: Bool }

export query me(user: User, db: State) -> Me {
  Me {
    name: name_of(db, user.id),
    is_staff: access.is_staff(user),
    is_admin: access.is_admin(user),
    may_make_offers: access.may_make_offers(user),
  }
}

export mutation sign_in(edit session: Session, email: Text, password: Password) by anyone {
  safe to repeat

  backend.sign_in(edit session, email, password, database)
}

export mutation change_password(
  edit session: Session,
  user: User,
  old_password: Password,
  new_password: Password,
) {
  backend.change_password(edit session, user, old_password, new_password, database, (_, _) => {})
}
