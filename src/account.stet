// Signing in, and a user's own account.
import calls { Edit }
import server/backend { Password, Session, User }
import ./naming
import ./roles { Role }
import ./state { database, State }

pub type UserName = state.UserName

pub fn name_of(db: State, user_id: Str) -> Text { db.names.get(user_id) else "" }

export query my_id(user: User) -> Text { user.id }
export query my_name(user: User, db: State) -> UserName { own_name(db, user) }

fn own_name(db: State, user: User) -> UserName {
  db.names.get(user.id) else panic("every account has a name")
}

export mutation rename(user: User, edit db: State, change: Edit<UserName>) -> UserName {
  name = change.over(own_name(db, user))
  check_name(db, user.id, name)
  db.names.put(user.id, name)
  name
}

// The chart shows only names, so a planner couldn't tell two Sams apart.
pub fn check_name(db: State, user_id: Str, name: Str) {
  naming.check_is_legible(name)
  if db.is_name_taken(user_id, name) {
    fail calls.invalid(
      "Someone here already has that name. Add an initial, so the chart can tell them apart.",
      field: "name",
    )
  }
}

export query is_planner(user: User) -> Bool { user.role >= Role.planner.rank() }
export query is_admin(user: User) -> Bool { user.role >= Role.admin.rank() }

// Who works at what is the community's own business, so the only way in is `people.invite`. The
// page never calls this, and whoever does is told so.
export mutation join(
  edit _session: Session,
  name: UserName,
  email: Text,
  password: Password,
  code: Text?,
) by anyone {
  safe to repeat

  _ = (name, email, password, code)
  fail calls.forbidden("You need an invitation to join.")
}

export mutation sign_in(edit session: Session, email: Text, password: Password) by anyone {
  safe to repeat

  backend.sign_in(edit session, email, password, database)
}

export mutation change_password(
  edit session: Session,
  user: User,
  old_password: Password,
  new_password: Password,
) {
  backend.change_password(edit session, user, old_password, new_password, database, (_, _) => {})
}
