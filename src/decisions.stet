// Approving a round and agreeing it. Each takes the version that the person saw.
import calls { Seen }
import server/backend { Tx }
import ../share/terms { Note }
import ./access
import ./events { latest_value }
import ./negotiation { Step }
import ./roles { Role }
import ./rules
import ./state { State }
import ./versions { Version }

export mutation ask(edit db: State, edit tx: Tx, seen: Seen<Version>, note: Note) {
  claim if succeeds { can_be_decided(old db, seen.value) }
  claim if succeeds { step(db, seen.value) is some(:asked) }

  var deal = access.deal_as_seen(db, tx, seen, :negotiate)
  deal.ask_for_approval(state.stamp(tx), note)
  db.save(edit tx, seen.value.deal_id, deal, :reviewed(latest_value(deal), :asked, note))
}

export mutation approve(edit db: State, edit tx: Tx, seen: Seen<Version>, note: Note) {
  // The rules would all hold if nothing could be approved, so this says exactly when it can.
  claim succeeds
    == (can_be_decided(old db, seen.value)
      and old tx.role == Role.director.rank
      and step(old db, seen.value) is not some(:approved)
      and not is_author(old db, seen.value, old tx.user_id))
  claim if succeeds { step(db, seen.value) is some(:approved) }
  claim if succeeds { db.deals.differs_only_at(old db.deals, seen.value.deal_id) }

  var deal = access.deal_as_seen(db, tx, seen, :review)
  deal.approve(state.stamp(tx), note)
  db.save(edit tx, seen.value.deal_id, deal, :reviewed(latest_value(deal), :approved, note))
}

export mutation send_back(edit db: State, edit tx: Tx, seen: Seen<Version>, note: Note) {
  claim if succeeds { can_be_decided(old db, seen.value) }
  claim if succeeds { step(db, seen.value) is some(:sent_back) }

  var deal = access.deal_as_seen(db, tx, seen, :review)
  deal.send_back(state.stamp(tx), note)
  db.save(edit tx, seen.value.deal_id, deal, :reviewed(latest_value(deal), :sent_back, note))
}

export mutation agree(edit db: State, edit tx: Tx, seen: Seen<Version>) {
  claim succeeds
    == (can_be_decided(old db, seen.value)
      and rules.is_negotiator(old tx.role)
      and step(old db, seen.value) is some(:approved))
  claim if succeeds { db.deals.row(seen.value.deal_id)?.status is some(:agreed(_)) }
  claim if succeeds { db.deals.differs_only_at(old db.deals, seen.value.deal_id) }

  var deal = access.deal_as_seen(db, tx, seen, :negotiate)
  deal.agree(state.stamp(tx))
  db.save(edit tx, seen.value.deal_id, deal, :agreed(latest_value(deal)))
}

// The person saw the latest round as it now is, and the deal is open.
spec fn can_be_decided(db: State, version: Version) -> Bool {
  version.is_current(db)
    and db.deals.row(version.deal_id) is some(deal)
    and deal.latest is not none
    and deal.status is :open
}

spec fn step(db: State, version: Version) -> Step? {
  db.deals.row(version.deal_id)?.latest?.review?.step
}

spec fn is_author(db: State, version: Version, user_id: Str) -> Bool {
  db.deals.row(version.deal_id)?.latest is some(round) and round.authors.has(user_id)
}
