// What the server saves, and the rules that it follows. Rows are held in memory, and each change is
// synced to a log on disk before the reply is sent.
import server/members
import server/saved_state
import server/store
import ./events { ChangedCosts, Correction, Entry, Event }
import ./negotiation { Deal, Round, Stamp }
import ./roles { Role }
import ./rules

// A form shows the message that follows each `where`.
pub type UserName = Text
  where not it.is_blank() and it.char_count() <= 100, "Enter a name of up to 100 characters."

pub type State {
  // By user id. Show these to others, and not email addresses.
  pub names: store.Table<Text, UserName> = store.Table(),
  pub deals: store.Table<Text, Deal> = store.Table(),  // by id

  // The rounds that later ones have replaced, by deal and number.
  pub earlier_rounds: store.Table<(Text, Int), Round> = store.Table(),

  // By deal, and then by an id that sorts after the earlier ones. Only `log` adds to it.
  pub readonly history: store.Table<(Text, Text), Entry> = store.Table(),

  // Under the key of each one's entry in the history. They're kept apart since they're large, and
  // every deal's screen reads its whole history. Entries from earlier releases have none.
  pub readonly corrections: store.Table<(Text, Text), Correction> = store.Table(),

  // These are filed in the same way, and kept apart for the same reason.
  pub readonly cost_changes: store.Table<(Text, Text), ChangedCosts> = store.Table(),
}

pub State is store.Tables

pub const database = saved_state.Database<State>.new()

// People sign in with an email address that they've shown is theirs. Their session is in a cookie.
pub const store_options: saved_state.Options = saved_state.Options {
  members: members.Options {
    token_transport: :cookie,
    names: :confirmed_emails,
    // So that an admin who leaves can be removed by another.
    top_role: Role.admin.rank,
  },

  // Using a cost in other deals rewrites them all in one change, and 150 of the largest take
  // about 130 MiB.
  max_change_bytes: 160 << 20,
}

pub State is saved_state.Stored {
  keeps_members = true
  keeps_jobs = true
  staff_role = Role.admin.rank  // Only an admin may call an export that takes `Staff`.

  // This runs after every change, whichever mutation made it. If a rule is broken, nothing is
  // saved.
  fn rules(before: State, after: State, edit tx: saved_state.Tx) {
    State { names, deals, earlier_rounds, history, corrections, cost_changes } = after

    only_own_name = names.all_changes(before.names, (member_id, _, _) => member_id == tx.user_id)
    tx.guard_rule(
      "only an admin can set someone else's name",
      only_own_name or tx.role == Role.admin.rank,
    )

    starts_empty = deals.all_changes(before.deals, (_, was, now) => {
      deal = now else return false
      was is not none or (deal.latest is none and deal.costs.is_empty() and deal.status is :open)
    })

    kept_starts_empty = tx.keeps_rule(
      "a deal starts open with no rounds or costs, and is never removed",
      starts_empty,
    )
    proved require kept_starts_empty

    by_negotiator = rules.is_negotiator(tx.role)
      or deals.all_changes(before.deals, (_, was, now) => {
        was is some(old_deal)
          and now is some(new_deal)
          and rules.is_only_reviewed(old_deal, new_deal)
      })

    kept_by_negotiator =
      tx.keeps_rule("only an account manager does more than review", by_negotiator)
    proved require kept_by_negotiator

    revised = all_edits(before, after, (_, was, now) => rules.is_revised(was, now))
    kept_revised = tx.keeps_rule("new terms make a new revision", revised)
    proved require kept_revised

    authors = all_edits(before, after, (_, was, now) => rules.names_authors(was, now, tx.user_id))
    kept_authors = tx.keeps_rule("a round names its authors", authors)
    proved require kept_authors

    once_each = all_edits(before, after, (_, was, now) => rules.lists_routes_once(was, now))
    kept_once_each = tx.keeps_rule("a round lists each route once", once_each)
    proved require kept_once_each

    one_each = all_edits(before, after, (_, was, now) => rules.lists_costs_once(was, now))
    kept_one_each = tx.keeps_rule("a deal has up to 2,000 costs, one for each route", one_each)
    proved require kept_one_each

    in_currency = all_edits(before, after, (_, was, now) => rules.keeps_currency_of_costs(was, now))
    kept_in_currency = tx.keeps_rule("costs keep their currency", in_currency)
    proved require kept_in_currency

    by_director = all_edits(before, after, (_, was, now) => {
      rules.is_approved_by_director(was, now, tx.user_id, tx.role)
    })

    kept_by_director =
      tx.keeps_rule("only a director approves, and not their own round", by_director)
    proved require kept_by_director

    unaltered = all_edits(before, after, (_, was, now) => rules.approval_is_unaltered(was, now))
    kept_unaltered = tx.keeps_rule("an approval covers one unaltered round", unaltered)
    proved require kept_unaltered

    agreement = all_edits(before, after, (_, was, now) => rules.is_agreed_as_approved(was, now))
    kept_agreement = tx.keeps_rule("only an approved round is agreed", agreement)
    proved require kept_agreement

    finality = deals.all_old_rows(before.deals, deal => deal.status is not :agreed(_))
    kept_finality = tx.keeps_rule("an agreed deal never changes", finality)
    proved require kept_finality

    approval_lost = all_edits(before, after, (_, _, now) => rules.is_closed_without_approval(now))
    kept_approval_lost = tx.keeps_rule("closing a deal takes away its approval", approval_lost)
    proved require kept_approval_lost

    stays_shut = all_edits(before, after, (_, was, now) => rules.is_only_reopened(was, now))
    kept_stays_shut = tx.keeps_rule("a closed deal can only be reopened, as it was", stays_shut)
    proved require kept_stays_shut

    outdated = all_edits(before, after, (_, was, now) => rules.outdates_screens(was, now))
    kept_outdated = tx.keeps_rule("objecting, closing or reopening makes a new revision", outdated)
    proved require kept_outdated

    in_role =
      all_edits(before, after, (_, was, now) => rules.is_reviewed_in_role(was, now, tx.role))
    kept_in_role = tx.keeps_rule("a manager asks, a director answers, and that stands", in_role)
    proved require kept_in_role

    rounds_stay = all_edits(before, after, (id, was, now) => {
      rules.keeps_rounds(was, now, earlier_rounds.get((id, was.latest?.number else 0)))
    })

    kept_rounds_stay = tx.keeps_rule("a round that's replaced is kept as it was", rounds_stay)
    proved require kept_rounds_stay

    past_is_fixed = earlier_rounds.all_old_rows(before.earlier_rounds, _ => false)
    kept_past_is_fixed = tx.keeps_rule("an earlier round never changes", past_is_fixed)
    proved require kept_past_is_fixed

    past_is_real = earlier_rounds.all_changes(before.earlier_rounds, (key, _, now) => {
      filed = now else return true
      rules.is_replaced(before.deals.get(key.0), deals.get(key.0), key.1, filed)
    })

    kept_past_is_real = tx.keeps_rule("a round is only filed as it's replaced", past_is_real)
    proved require kept_past_is_real

    logged = deals.all_changes(before.deals, (id, _, _) => {
      history.count_under(id) > before.history.count_under(id)
    })

    kept_logged = tx.keeps_rule("every change to a deal is in its history", logged)
    proved require kept_logged

    truthful = history.all_old_rows(before.history, _ => false)
      and history.all_new_values(before.history, entry => entry.stamp.by, id => id == tx.user_id)
    kept_truthful = tx.keeps_rule("the history names who acted, and isn't rewritten", truthful)
    proved require kept_truthful

    own = Stamp { by: tx.user_id, at: tx.now }
    signed = all_edits(before, after, (_, was, now) => rules.is_signed(was, now, own))
      and history.all_new_values(before.history, entry => entry.stamp, it => it == own)
    kept_signed = tx.keeps_rule("nobody signs in another's name, or at another time", signed)
    proved require kept_signed

    // Every change to a deal or its rounds adds to the history, so this rules those out too.
    takes_part = rules.is_negotiator(tx.role)
      or tx.role == Role.director.rank
      or history.all_changes(before.history, (_, _, _) => false)
    kept_takes_part = tx.keeps_rule("a viewer changes nothing in the book", takes_part)
    proved require kept_takes_part

    only_comments = history.all_changes(before.history, (key, _, now) => {
      entry = now else return true
      entry.event is :commented(_) or before.deals.get(key.0) != deals.get(key.0)
    })

    kept_only_comments =
      tx.keeps_rule("a deal that stays as it was takes only comments", only_comments)
    proved require kept_only_comments

    accurate = history.all_changes(before.history, (key, _, now) => {
      entry = now else return true
      rules.is_true_entry(entry, before.deals.get(key.0), deals.get(key.0))
    })

    kept_accurate = tx.keeps_rule("the history says what was done", accurate)
    proved require kept_accurate

    complete = history.all_changes(before.history, (key, _, now) => {
      (some(entry), some(old_deal), some(new_deal)) =
        (now, before.deals.get(key.0), deals.get(key.0)) else return true
      rules.tells_all(entry.event, old_deal, new_deal)
    })

    kept_complete = tx.keeps_rule("the history leaves no step out", complete)
    proved require kept_complete

    // The history leaves no step out, so this covers any change to a round's terms.
    terms_stay = history.all_changes(before.history, (key, _, now) => {
      if now?.event is not some(:corrected(_, _, _)) { return true }
      rules.keeps_terms(corrections.get(key), before.deals.get(key.0), deals.get(key.0))
    })

    kept_terms_stay = tx.keeps_rule("a correction keeps the terms that it replaces", terms_stay)
    proved require kept_terms_stay

    terms_are_fixed = corrections.all_old_rows(before.corrections, _ => false)
    kept_terms_are_fixed = tx.keeps_rule("terms that were replaced never change", terms_are_fixed)
    proved require kept_terms_are_fixed

    terms_are_real = corrections.all_changes(before.corrections, (key, _, _) => {
      not before.history.has(key) and history.get(key)?.event is some(:corrected(_, _, _))
    })

    kept_terms_are_real = tx.keeps_rule("terms are only filed as they're corrected", terms_are_real)
    proved require kept_terms_are_real

    // The history leaves no step out, so this covers any change of costs.
    costs_stay = history.all_changes(before.history, (key, _, now) => {
      if now?.event is not some(:costs_changed(_, _, _)) { return true }
      rules.keeps_costs(cost_changes.get(key), before.deals.get(key.0), deals.get(key.0))
    })

    kept_costs_stay = tx.keeps_rule("a change of costs keeps each old and new one", costs_stay)
    proved require kept_costs_stay

    filed_once = cost_changes.all_changes(before.cost_changes, (key, _, _) => {
      not before.history.has(key) and history.get(key)?.event is some(:costs_changed(_, _, _))
    })

    kept_filed_once = tx.keeps_rule("old costs are only filed with their entry", filed_once)
    proved require kept_filed_once
  }

  // This also runs on the saved rows when a new release starts, so it covers a backup or an
  // upgrade.
  fn invariants(before: State, after: State, edit checks: saved_state.Checks) {
    in_place = after.earlier_rounds.all_changes(before.earlier_rounds, (key, _, now) => {
      now is some(round) and round.number == key.1 and 1 <= key.1 < after.round_count(key.0)
    })

    checks.guard_rule("an earlier round is filed under its number, below the latest", in_place)

    no_gaps = after.deals.all_changes(before.deals, (id, was, now) => {
      deal = now else return false
      (deal.latest?.number else 1) >= 1
        and deal.round_count() >= (was?.latest?.number else 0)
        and after.has_rounds(id, max(1, was?.latest?.number else 0), deal.round_count())
    })

    checks.guard_rule("a deal has every round before its latest", no_gaps)
    proved require if before.is_valid() and checks.have_passed() { after.is_valid() }
  }
}

fn State.round_count(self, id: Str) -> Int { @deals.get(id)?.latest?.number else 0 }

fn State.has_rounds(self, id: Str, first: Int, end: Int) -> Bool {
  claim result == every number in first..end { @earlier_rounds.row((id, number)) is not none }

  for number in first..end {
    if not @earlier_rounds.has((id, number)) { return false }
  }

  true
}

// A deal's earlier rounds are just those from 1 up to its latest, each filed under its own number.
pub spec fn State.is_valid(self) -> Bool {
  every id: Text {
    latest = @deals.row(id)?.latest?.number else 1
    latest >= 1 and every number: Int {
      @earlier_rounds.row((id, number))?.number
        == if 1 <= number < latest { some(number) } else { none }
    }
  }
}

// A deal's round with this number, wherever it's kept.
pub spec fn State.round(self, id: Str, number: Int) -> Round? {
  latest = @deals.row(id)?.latest
  if latest?.number == number { latest } else { @earlier_rounds.row((id, number)) }
}

pub proof fn new_state_is_valid() { claim State {}.is_valid() }

// Tests each deal that a change has edited, as it was and as it is now.
fn all_edits(before: State, after: State, rule: fn(Text, Deal, Deal) -> Bool) -> Bool {
  after.deals.all_changes(before.deals, (id, was, now) => {
    (some(old_deal), some(new_deal)) = (was, now) else return true
    rule(id, old_deal, new_deal)
  })
}

pub fn stamp(tx: saved_state.Tx) -> Stamp { Stamp { by: tx.user_id, at: tx.now } }

// Every change to a deal ends here.
pub fn State.save(
  edit self,
  edit tx: saved_state.Tx,
  id: Str,
  take deal: Deal,
  take event: Event,
  take correction: Correction? = none,
  take changed_costs: ChangedCosts? = none,
) {
  deal.updated = tx.now
  @deals.put(id, deal)
  @log(edit tx, id, event, correction: correction, changed_costs: changed_costs)
}

pub fn State.log(
  edit self,
  edit tx: saved_state.Tx,
  id: Str,
  take event: Event,
  take correction: Correction? = none,
  take changed_costs: ChangedCosts? = none,
) {
  entry_id = tx.new_id()
  @history.insert((id, entry_id), Entry { stamp: stamp(tx), event })
  if correction is some(kept) { @corrections.insert((id, entry_id), kept) }
  if changed_costs is some(made) { @cost_changes.insert((id, entry_id), made) }
}
