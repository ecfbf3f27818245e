// A deal's history, and the comments that people add to it.
import calls
import server/backend { Tx, User }
import ../share/terms { Note }
import ./access
import ./events { Event }
import ./overview { Signature }
import ./state { State }

pub data ShownEntry { key id: Text, by: Signature, event: Event }

// The newest comes first.
export query of_deal(user: User, db: State, id: Text) -> List<ShownEntry> {
  access.history(db, user, id).reversed().map(((key, entry)) => ShownEntry {
    id: key.1,
    by: overview.signature(db, entry.stamp),
    event: entry.event,
  })
}

// A comment changes nothing in the deal, so it can be made on one that's agreed.
export mutation comment(edit db: State, edit tx: Tx, id: Text, text: Note) {
  _ = access.deal_to_change(db, tx, id, :comment)
  if text.is_blank() { fail calls.invalid("Write a comment first.", field: "text") }
  db.log(edit tx, id, :commented(text))
}
