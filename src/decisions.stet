// Approving a round and agreeing it. Each takes the version that the person saw.
import calls { Seen }
import server/backend { Tx }
import ../share/terms { Note }
import ./access
import ./events { latest_value }
import ./state { State }
import ./versions { Version }

export mutation ask(edit db: State, edit tx: Tx, seen: Seen<Version>, note: Note) {
  var deal = access.deal_as_seen(db, tx, seen, :negotiate)
  deal.ask_for_approval(state.stamp(tx), note)
  db.save(edit tx, seen.value.deal_id, deal, :reviewed(latest_value(deal), :asked, note))
}

export mutation approve(edit db: State, edit tx: Tx, seen: Seen<Version>, note: Note) {
  claim if succeeds { is_current(old db, seen.value) }

  var deal = access.deal_as_seen(db, tx, seen, :review)
  deal.approve(state.stamp(tx), note)
  db.save(edit tx, seen.value.deal_id, deal, :reviewed(latest_value(deal), :approved, note))
}

export mutation send_back(edit db: State, edit tx: Tx, seen: Seen<Version>, note: Note) {
  var deal = access.deal_as_seen(db, tx, seen, :review)
  deal.send_back(state.stamp(tx), note)
  db.save(edit tx, seen.value.deal_id, deal, :reviewed(latest_value(deal), :sent_back, note))
}

export mutation agree(edit db: State, edit tx: Tx, seen: Seen<Version>) {
  claim if succeeds { is_current(old db, seen.value) }

  var deal = access.deal_as_seen(db, tx, seen, :negotiate)
  deal.agree(state.stamp(tx))
  db.save(edit tx, seen.value.deal_id, deal, :agreed(latest_value(deal)))
}

// The round that the person saw is the latest, and the deal is at the revision that they saw.
spec fn is_current(db: State, version: Version) -> Bool {
  db.deals.row(version.deal_id) is some(deal)
    and deal.latest is some(round)
    and round.number == version.round
    and deal.revision == version.revision
}
