// What the server saves, and the rules that it follows. Rows are held in memory, and each change is
// synced to a log on disk before the reply is sent.
import server/members
import server/saved_state
import server/store
import ./events { ChangedCosts, Correction, HistoryEntry, Event }
import ./negotiation { Deal, Round, Stamp }
import ./roles { Role }
import ./rules

part state_rules

// A form shows the message that follows each `where`.
pub type UserName = Text
  where not it.is_blank() and it.char_count() <= 100, "Enter a name of up to 100 characters."

pub type State {
  // By user id. Show these to others, and not email addresses.
  pub names: store.Table<Text, UserName> = store.Table(),
  pub deals: store.Table<Text, Deal> = store.Table(),  // by id

  // The rounds that later ones have replaced, by deal and number.
  pub earlier_rounds: store.Table<(Text, Int), Round> = store.Table(),

  // By deal, and then by an id that sorts after the earlier ones. Only `log` adds to it.
  pub readonly history: store.Table<(Text, Text), HistoryEntry> = store.Table(),

  // Under the key of each one's entry in the history. They're kept apart since they're large, and
  // every deal's screen reads its whole history. Entries from earlier releases have none.
  pub readonly corrections: store.Table<(Text, Text), Correction> = store.Table(),

  // These are filed in the same way, and kept apart for the same reason.
  pub readonly cost_changes: store.Table<(Text, Text), ChangedCosts> = store.Table(),
}

pub State is store.Tables

pub const database = saved_state.Database<State>.new()

// People sign in with an email address that they've shown is theirs. Their session is in a cookie.
pub const store_options: saved_state.Options = saved_state.Options {
  members: members.Options {
    token_transport: :cookie,
    names: :confirmed_emails,
    // So that an admin who leaves can be removed by another.
    top_role: Role.admin.rank,
  },

  // Using a cost in other deals rewrites them all in one change, and 150 of the largest take
  // about 130 MiB.
  max_change_bytes: 160 << 20,
}

pub State is saved_state.Stored {
  keeps_members = true
  keeps_jobs = true
  staff_role = Role.admin.rank  // Only an admin may call an export that takes `Staff`.

  // This runs after every change, whichever mutation made it. If a rule is broken, nothing is
  // saved, and the log names the first that was. The groups are in state_rules.stet.
  fn rules(before: State, after: State, edit tx: saved_state.Tx) {
    // A new table won't compile until it's listed here, as a reminder to give it rules.
    State { names: _, deals, earlier_rounds: _, history: _, corrections: _, cost_changes: _ } =
      after

    // Stet only passes the groups' proofs on to each mutation if this has one of its own.
    deal_starts_empty = tx.keeps_rule(
      "a deal starts open with no rounds or costs, and is never removed",
      deals.all_changes(before.deals, (_, was, now) => {
        deal = now else return false
        was is not none or (deal.latest is none and deal.costs.is_empty() and deal.status is :open)
      }),
    )
    proved require deal_starts_empty

    guard_revisions(before, after, edit tx)
    guard_approvals(before, after, edit tx)
    guard_roles(before, after, edit tx)
    guard_ended_deals(before, after, edit tx)
    guard_costs(before, after, edit tx)
    guard_rounds(before, after, edit tx)
    guard_history(before, after, edit tx)
    guard_old_terms(before, after, edit tx)
    guard_old_costs(before, after, edit tx)
  }

  // This also runs on the saved rows when a new release starts, so it covers a backup or an
  // upgrade.
  fn invariants(before: State, after: State, edit checks: saved_state.Checks) {
    in_place = after.earlier_rounds.all_changes(before.earlier_rounds, (key, _, now) => {
      now is some(round) and round.number == key.1 and 1 <= key.1 < after.round_count(key.0)
    })

    checks.guard_rule("an earlier round is filed under its number, below the latest", in_place)

    no_gaps = after.deals.all_changes(before.deals, (id, was, now) => {
      deal = now else return false
      (deal.latest?.number else 1) >= 1
        and deal.round_count() >= (was?.latest?.number else 0)
        and after.has_rounds(id, max(1, was?.latest?.number else 0), deal.round_count())
    })

    checks.guard_rule("a deal has every round before its latest", no_gaps)
    proved require if before.is_valid() and checks.have_passed() { after.is_valid() }
  }
}

fn State.round_count(self, id: Str) -> Int { @deals.get(id)?.latest?.number else 0 }

fn State.has_rounds(self, id: Str, first: Int, end: Int) -> Bool {
  claim result == every number in first..end { @earlier_rounds.row((id, number)) is not none }

  for number in first..end {
    if not @earlier_rounds.has((id, number)) { return false }
  }

  true
}

// A deal's earlier rounds are just those from 1 up to its latest, each filed under its own number.
pub spec fn State.is_valid(self) -> Bool {
  every id: Text {
    latest = @deals.row(id)?.latest?.number else 1
    latest >= 1 and every number: Int {
      @earlier_rounds.row((id, number))?.number
        == if 1 <= number < latest { some(number) } else { none }
    }
  }
}

// A deal's round with this number, wherever it's kept.
pub spec fn State.round(self, id: Str, number: Int) -> Round? {
  latest = @deals.row(id)?.latest
  if latest?.number == number { latest } else { @earlier_rounds.row((id, number)) }
}

pub proof fn new_state_is_valid() { claim State {}.is_valid() }

pub fn stamp(tx: saved_state.Tx) -> Stamp { Stamp { by: tx.user_id, at: tx.now } }

// Every change to a deal ends here.
pub fn State.save(
  edit self,
  edit tx: saved_state.Tx,
  id: Str,
  take deal: Deal,
  take event: Event,
  take correction: Correction? = none,
  take changed_costs: ChangedCosts? = none,
) {
  deal.updated = tx.now
  @deals.put(id, deal)
  @log(edit tx, id, event, correction: correction, changed_costs: changed_costs)
}

pub fn State.log(
  edit self,
  edit tx: saved_state.Tx,
  id: Str,
  take event: Event,
  take correction: Correction? = none,
  take changed_costs: ChangedCosts? = none,
) {
  entry_id = tx.new_id()
  @history.insert((id, entry_id), HistoryEntry { stamp: stamp(tx), event })
  if correction is some(kept) { @corrections.insert((id, entry_id), kept) }
  if changed_costs is some(made) { @cost_changes.insert((id, entry_id), made) }
}
