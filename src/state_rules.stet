// The rules that `State.rules` holds every change to, by subject. Each `keeps_rule` is checked as a
// change is saved, and the line after it has that proved of every mutation.
part of state

// A revision is what tells an old screen from a new one.
fn guard_revisions(before: State, after: State, edit tx: saved_state.Tx) {
  new_terms_are_revised = tx.keeps_rule(
    "new terms make a new revision",
    all_edits(before, after, (_, was, now) => rules.is_revised(was, now)),
  )
  proved require new_terms_are_revised

  steps_outdate_screens = tx.keeps_rule(
    "objecting, closing or reopening makes a new revision",
    all_edits(before, after, (_, was, now) => rules.outdates_screens(was, now)),
  )
  proved require steps_outdate_screens
}

fn guard_approvals(before: State, after: State, edit tx: saved_state.Tx) {
  director_approves = tx.keeps_rule(
    "only a director approves, and not their own round",
    all_edits(before, after, (_, was, now) => {
      rules.is_approved_by_director(was, now, tx.user_id, tx.role)
    }),
  )
  proved require director_approves

  approval_is_unaltered = tx.keeps_rule(
    "an approval covers one unaltered round",
    all_edits(before, after, (_, was, now) => rules.approval_is_unaltered(was, now)),
  )
  proved require approval_is_unaltered

  agreed_as_approved = tx.keeps_rule(
    "only an approved round is agreed",
    all_edits(before, after, (_, was, now) => rules.is_agreed_as_approved(was, now)),
  )
  proved require agreed_as_approved

  closing_ends_approval = tx.keeps_rule(
    "closing a deal takes away its approval",
    all_edits(before, after, (_, _, now) => rules.is_closed_without_approval(now)),
  )
  proved require closing_ends_approval

  reviewed_in_role = tx.keeps_rule(
    "a manager asks, a director answers, and that stands",
    all_edits(before, after, (_, was, now) => rules.is_reviewed_in_role(was, now, tx.role)),
  )
  proved require reviewed_in_role
}

fn guard_roles(before: State, after: State, edit tx: saved_state.Tx) {
  only_own_name =
    after.names.all_changes(before.names, (member_id, _, _) => member_id == tx.user_id)
  tx.guard_rule(
    "only an admin can set someone else's name",
    only_own_name or tx.role == Role.admin.rank,
  )

  others_only_review = tx.keeps_rule(
    "only an account manager does more than review",
    rules.is_negotiator(tx.role) or after.deals.all_changes(before.deals, (_, was, now) => {
      was is some(old_deal) and now is some(new_deal) and rules.is_only_reviewed(old_deal, new_deal)
    }),
  )
  proved require others_only_review

  // Every change to a deal or its rounds adds to the history, so this rules those out too.
  viewer_changes_nothing = tx.keeps_rule(
    "a viewer changes nothing in the book",
    rules.is_negotiator(tx.role)
      or tx.role == Role.director.rank
      or after.history.all_changes(before.history, (_, _, _) => false),
  )
  proved require viewer_changes_nothing
}

fn guard_ended_deals(before: State, after: State, edit tx: saved_state.Tx) {
  agreement_is_final = tx.keeps_rule(
    "an agreed deal never changes",
    after.deals.all_old_rows(before.deals, deal => deal.status is not :agreed(_)),
  )
  proved require agreement_is_final

  closed_is_only_reopened = tx.keeps_rule(
    "a closed deal can only be reopened, as it was",
    all_edits(before, after, (_, was, now) => rules.is_only_reopened(was, now)),
  )
  proved require closed_is_only_reopened
}

fn guard_costs(before: State, after: State, edit tx: saved_state.Tx) {
  costs_are_listed_once = tx.keeps_rule(
    "a deal has up to 2,000 costs, one for each route",
    all_edits(before, after, (_, was, now) => rules.lists_costs_once(was, now)),
  )
  proved require costs_are_listed_once

  costs_keep_currency = tx.keeps_rule(
    "costs keep their currency",
    all_edits(before, after, (_, was, now) => rules.keeps_currency_of_costs(was, now)),
  )
  proved require costs_keep_currency
}

fn guard_rounds(before: State, after: State, edit tx: saved_state.Tx) {
  authors_are_named = tx.keeps_rule(
    "a round names its authors",
    all_edits(before, after, (_, was, now) => rules.names_authors(was, now, tx.user_id)),
  )
  proved require authors_are_named

  routes_are_listed_once = tx.keeps_rule(
    "a round lists each route once",
    all_edits(before, after, (_, was, now) => rules.lists_routes_once(was, now)),
  )
  proved require routes_are_listed_once

  replaced_round_is_kept = tx.keeps_rule(
    "a round that's replaced is kept as it was",
    all_edits(before, after, (id, was, now) => {
      rules.keeps_rounds(was, now, after.earlier_rounds.get((id, was.latest?.number else 0)))
    }),
  )
  proved require replaced_round_is_kept

  earlier_rounds_are_fixed = tx.keeps_rule(
    "an earlier round never changes",
    after.earlier_rounds.all_old_rows(before.earlier_rounds, _ => false),
  )
  proved require earlier_rounds_are_fixed

  filed_round_was_replaced = tx.keeps_rule(
    "a round is only filed as it's replaced",
    after.earlier_rounds.all_changes(before.earlier_rounds, (key, _, now) => {
      filed = now else return true
      rules.is_replaced(before.deals.get(key.0), after.deals.get(key.0), key.1, filed)
    }),
  )
  proved require filed_round_was_replaced
}

fn guard_history(before: State, after: State, edit tx: saved_state.Tx) {
  State { deals, history, .. } = after

  changes_are_logged = tx.keeps_rule(
    "every change to a deal is in its history",
    deals.all_changes(before.deals, (id, _, _) => {
      history.count_under(id) > before.history.count_under(id)
    }),
  )
  proved require changes_are_logged

  only_own_entries_are_added = tx.keeps_rule(
    "the history names who acted, and isn't rewritten",
    history.all_old_rows(before.history, _ => false)
      and history.all_new_values(before.history, entry => entry.stamp.by, id => id == tx.user_id),
  )
  proved require only_own_entries_are_added

  own = Stamp { by: tx.user_id, at: tx.now }
  stamps_are_own = tx.keeps_rule(
    "nobody signs in another's name, or at another time",
    all_edits(before, after, (_, was, now) => rules.is_signed(was, now, own))
      and history.all_new_values(before.history, entry => entry.stamp, it => it == own),
  )
  proved require stamps_are_own

  unchanged_takes_only_comments = tx.keeps_rule(
    "a deal that stays as it was takes only comments",
    history.all_changes(before.history, (key, _, now) => {
      entry = now else return true
      entry.event is :commented(_) or before.deals.get(key.0) != deals.get(key.0)
    }),
  )
  proved require unchanged_takes_only_comments

  entries_match_changes = tx.keeps_rule(
    "the history says what was done",
    history.all_changes(before.history, (key, _, now) => {
      entry = now else return true
      rules.is_true_entry(entry, before.deals.get(key.0), deals.get(key.0))
    }),
  )
  proved require entries_match_changes

  no_step_is_left_out = tx.keeps_rule(
    "the history leaves no step out",
    history.all_changes(before.history, (key, _, now) => {
      (some(entry), some(old_deal), some(new_deal)) =
        (now, before.deals.get(key.0), deals.get(key.0)) else return true
      rules.tells_all(entry.event, old_deal, new_deal)
    }),
  )
  proved require no_step_is_left_out
}

// The history leaves no step out, so these cover any change to a round's terms.
fn guard_old_terms(before: State, after: State, edit tx: saved_state.Tx) {
  State { deals, history, corrections, .. } = after

  old_terms_are_kept = tx.keeps_rule(
    "a correction keeps the terms that it replaces",
    history.all_changes(before.history, (key, _, now) => {
      if now?.event is not some(:corrected(_, _, _)) { return true }
      rules.keeps_terms(corrections.get(key), before.deals.get(key.0), deals.get(key.0))
    }),
  )
  proved require old_terms_are_kept

  old_terms_are_fixed = tx.keeps_rule(
    "terms that were replaced never change",
    corrections.all_old_rows(before.corrections, _ => false),
  )
  proved require old_terms_are_fixed

  old_terms_come_with_entry = tx.keeps_rule(
    "terms are only filed as they're corrected",
    corrections.all_changes(before.corrections, (key, _, _) => {
      not before.history.has(key) and history.get(key)?.event is some(:corrected(_, _, _))
    }),
  )
  proved require old_terms_come_with_entry
}

// In the same way, these cover any change of costs.
fn guard_old_costs(before: State, after: State, edit tx: saved_state.Tx) {
  State { deals, history, cost_changes, .. } = after

  old_costs_are_kept = tx.keeps_rule(
    "a change of costs keeps each old and new one",
    history.all_changes(before.history, (key, _, now) => {
      if now?.event is not some(:costs_changed(_, _, _)) { return true }
      rules.keeps_costs(cost_changes.get(key), before.deals.get(key.0), deals.get(key.0))
    }),
  )
  proved require old_costs_are_kept

  old_costs_come_with_entry = tx.keeps_rule(
    "old costs are only filed with their entry",
    cost_changes.all_changes(before.cost_changes, (key, _, _) => {
      not before.history.has(key) and history.get(key)?.event is some(:costs_changed(_, _, _))
    }),
  )
  proved require old_costs_come_with_entry
}

// Tests each deal that a change has edited, as it was and as it is now.
fn all_edits(before: State, after: State, rule: fn(Text, Deal, Deal) -> Bool) -> Bool {
  after.deals.all_changes(before.deals, (id, was, now) => {
    (some(old_deal), some(new_deal)) = (was, now) else return true
    rule(id, old_deal, new_deal)
  })
}
