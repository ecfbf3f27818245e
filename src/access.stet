// Who may do what. Queries and mutations get their rows from these functions, and don't test the
// user themselves.
import calls
import server/backend { User }
import ./negotiation { Deal }
import ./roles { Role }
import ./state { State }

pub table Action | refusal: Str {
  read           | "You can't read this book."
  negotiate      | "Only an account manager can do that."
  manage_people  | "Only an admin can do that."
}

// The first row that matches wins.
pub table may(role: Role, action: Action) -> Bool {
  _                  | :read          => true
  :manager or :admin | :negotiate     => true
  :admin             | :manage_people => true
  _                  | _              => false
}

pub fn allowed(user: User) -> List<Action> {
  Action.all.filter(action => may(roles.with_rank(user.role), action))
}

pub fn permit(user: User, action: Action) {
  if not may(roles.with_rank(user.role), action) { fail calls.forbidden(action.refusal) }
}

// Every deal, with its id.
pub fn deals(db: State, user: User) -> List<(Text, Deal)> {
  permit(user, :read)
  db.deals.all().to_list()
}
