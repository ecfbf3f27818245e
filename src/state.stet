// What the server saves, and the rules that it follows. Rows are held in memory, and each change is
// synced to a log on disk before the reply is sent.
import server/members
import server/saved_state
import server/store
import ./negotiation { Deal, Round, Stamp }
import ./roles { Role }
import ./rules

// A form shows the message that follows each `where`.
pub type UserName = Text
  where not it.is_blank() and it.char_count() <= 100, "Enter a name of up to 100 characters."

pub type State {
  // By user id. Show these to others, and not email addresses.
  pub names: store.Table<Text, UserName> = store.Table(),
  pub deals: store.Table<Text, Deal> = store.Table(),  // by id

  // The rounds that later ones have replaced, by deal and number.
  pub earlier_rounds: store.Table<(Text, Int), Round> = store.Table(),
}

pub State is store.Tables

pub const database = saved_state.Database<State>.new()

// People sign in with an email address that they've shown is theirs. Their session is in a cookie.
pub const store_options: saved_state.Options = saved_state.Options {
  members: members.Options {
    token_transport: :cookie,
    names: :confirmed_emails,
    // So that an admin who leaves can be removed by another.
    top_role: Role.admin.rank,
  },
}

pub State is saved_state.Stored {
  keeps_members = true
  keeps_jobs = true
  staff_role = Role.admin.rank  // Only an admin may call an export that takes `Staff`.

  // This runs after every change, whichever mutation made it. If a rule is broken, nothing is
  // saved.
  fn rules(before: State, after: State, edit tx: saved_state.Tx) {
    State { names, deals, earlier_rounds } = after

    only_own_name = names.all_changes(before.names, (member_id, _, _) => member_id == tx.user_id)
    tx.guard_rule(
      "only an admin can set someone else's name",
      only_own_name or tx.role == Role.admin.rank,
    )

    by_negotiator = deals.all_changes(before.deals, (_, was, now) => {
      now is some(deal) and rules.is_by_negotiator(was, deal, tx.role)
    })

    kept_by_negotiator = tx.keeps_rule(
      "only an account manager changes a deal's terms, and nobody removes a deal",
      by_negotiator,
    )
    proved require kept_by_negotiator

    revision_goes_up = deals.all_changes(before.deals, (_, was, now) => {
      (some(old_deal), some(new_deal)) = (was, now) else return true
      new_deal.revision > old_deal.revision
    })

    kept_revision_goes_up = tx.keeps_rule("every change makes a new revision", revision_goes_up)
    proved require kept_revision_goes_up

    rounds_stay = deals.all_changes(before.deals, (id, was, now) => {
      (some(old_deal), some(new_deal)) = (was, now) else return true
      rules.keeps_rounds(old_deal, new_deal, earlier_rounds.get((id, old_deal.round_count())))
    })

    kept_rounds_stay = tx.keeps_rule("a round that's replaced is kept as it was", rounds_stay)
    proved require kept_rounds_stay

    past_is_fixed = earlier_rounds.all_old_rows(before.earlier_rounds, _ => false)
    kept_past_is_fixed = tx.keeps_rule("an earlier round never changes", past_is_fixed)
    proved require kept_past_is_fixed
  }
}

pub fn stamp(tx: saved_state.Tx) -> Stamp { Stamp { by: tx.user_id, at: tx.now } }

// Every change to a deal ends here.
pub fn State.save(edit self, edit tx: saved_state.Tx, id: Str, take deal: Deal) {
  deal.revision += 1
  deal.updated = tx.now
  @deals.put(id, deal)
}
