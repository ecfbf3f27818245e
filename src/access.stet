// Who may do what. Queries and mutations get their rows from these functions, and don't test the
// user themselves.
import calls { Seen }
import server/backend { Tx, User }
import ../share/costs { CostChange }
import ./events { ChangedCosts, Correction, HistoryEntry }
import ./negotiation { Deal, Round }
import ./roles { Role }
import ./state { State }
import ./versions { Version }

pub table Action | refusal: Str {
  read           | "You can't read this book."
  comment        | "A viewer can't comment."
  negotiate      | "Only an account manager can do that."
  review         | "Only a commercial director can do that."
  manage_people  | "Only an admin can do that."
}

// The first row that matches wins.
pub table may(role: Role, action: Action) -> Bool {
  _                  | :read          => true
  :viewer            | _              => false
  _                  | :comment       => true
  :manager or :admin | :negotiate     => true
  :director          | :review        => true
  :admin             | :manage_people => true
  _                  | _              => false
}

pub fn allowed(user: User) -> List<Action> {
  Action.all.filter(action => may(roles.with_rank(user.role), action))
}

pub fn permit(rank: Int, action: Action) {
  if not may(roles.with_rank(rank), action) { fail calls.forbidden(action.refusal) }
}

// Every deal, with its id.
pub fn deals(db: State, user: User) -> List<(Text, Deal)> {
  permit(user.role, :read)
  db.deals.all().to_list()
}

// For going through the book without a copy of all of it.
pub fn deal_ids(db: State, user: User) -> List<Text> {
  permit(user.role, :read)
  db.deals.all().keys()
}

pub fn deal(db: State, user: User, id: Str) -> Deal {
  permit(user.role, :read)
  find_deal(db, id)
}

// All of a deal's rounds, from the first to the latest.
pub fn rounds(db: State, user: User, id: Str) -> List<Round> {
  claim if succeeds and db.is_valid() {
    every round in result { db.round(id, round.number) == round }
  }

  claim if succeeds and db.is_valid() {
    every number: Int {
      if db.round(id, number) is some(round) { result.has(round) }
    }
  }

  latest = deal(db, user, id).latest else return []
  earlier = db.earlier_rounds.all().under(id).values()
  prove every round in earlier {
    any key: (Text, Int) { key.0 == id and db.earlier_rounds.row(key) == round }
  }

  earlier + [latest]
}

pub fn earlier_round(db: State, user: User, id: Str, number: Int) -> Round? {
  permit(user.role, :read)
  db.earlier_rounds.get((id, number))
}

// A deal's history, from its first entry to its last.
pub fn history(db: State, user: User, id: Str) -> List<((Text, Text), HistoryEntry)> {
  _ = deal(db, user, id)
  db.history.all().under(id).to_list()
}

// One entry in a deal's history, with the terms that it replaced.
pub fn correction(db: State, user: User, id: Str, entry_id: Str) -> (HistoryEntry, Correction)? {
  permit(user.role, :read)
  (try db.history.get((id, entry_id)), try db.corrections.get((id, entry_id)))
}

pub fn has_correction(db: State, user: User, id: Str, entry_id: Str) -> Bool {
  permit(user.role, :read)
  db.corrections.has((id, entry_id))
}

// One entry in a deal's history, with the costs that it changed.
pub fn cost_change(db: State, user: User, id: Str, entry_id: Str) -> (HistoryEntry, ChangedCosts)? {
  permit(user.role, :read)
  (try db.history.get((id, entry_id)), try db.cost_changes.get((id, entry_id)))
}

// The costs that an entry changed, unless there are more than `limit`.
pub fn few_costs(db: State, user: User, id: Str, entry_id: Str, limit: Int) -> List<CostChange> {
  permit(user.role, :read)
  db.cost_changes.read((id, entry_id), kept => {
    if kept.changes.size <= limit { copy kept.changes } else { List<CostChange>() }
  }) else []
}

// This goes by `tx`, since that's what the rules in state.stet know of the caller.
pub fn deal_to_change(db: State, tx: Tx, id: Str, action: Action) -> Deal {
  permit(tx.role, action)
  find_deal(db, id)
}

// The same, for a decision. It's refused if the deal has moved on since the person saw it.
pub fn deal_as_seen(db: State, tx: Tx, seen: Seen<Version>, action: Action) -> Deal {
  saved = deal_to_change(db, tx, seen.value.deal_id, action)
  versions.check_current(seen, saved)
  saved
}

fn find_deal(db: State, id: Str) -> Deal {
  db.deals.get(id) else fail calls.not_found("There's no such deal.")
}
