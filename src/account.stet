// Signing in, and a user's own account. Nobody joins by themselves: the office invites everyone.
import time { Date }
import server/backend { Now, Password, Session, User }
import ./access
import ./state { database, State }

pub fn name_of(db: State, account_id: Str) -> Text { db.account_names.get(account_id) else "" }

// What the frame around every screen needs.
pub data Me {
  name: Text,
  school: Text?,
  today: Date,
  is_guardian: Bool,
  works_at_gate: Bool,
  works_in_office: Bool,
}

export query me(user: User, db: State, now: Now) -> Me {
  Me {
    name: name_of(db, user.id),
    school: db.school?.name,
    today: db.local_time(now).date,
    is_guardian: access.viewer(db, user).household_id is not none,
    works_at_gate: access.works_at_gate(user.role),
    works_in_office: access.works_in_office(user.role),
  }
}

export mutation sign_in(edit session: Session, email: Text, password: Password) by anyone {
  safe to repeat

  backend.sign_in(edit session, email, password, database)
}

export mutation change_password(
  edit session: Session,
  user: User,
  old_password: Password,
  new_password: Password,
) {
  backend.change_password(edit session, user, old_password, new_password, database, (_, _) => {})
}
