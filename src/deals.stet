// The book of deals.
import server/backend { Tx, User }
import ../share/details { Details }
import ./access
import ./account
import ./negotiation { Deal }
import ./state { State }

pub data ListedDeal { key id: Text, details: Details, manager: Text, updated: Moment }

export query list(user: User, db: State) -> List<ListedDeal> {
  access.deals(db, user).map(((id, deal)) => ListedDeal {
    id,
    details: deal.details,
    manager: account.name_of(db, deal.manager_id),
    updated: deal.updated,
  })
}

// Returns the new deal's id.
export mutation open(edit db: State, edit tx: Tx, details: Details) -> Text {
  access.permit(tx.role, :negotiate)
  id = tx.new_id()
  db.deals.insert(id, Deal { details, manager_id: tx.user_id, updated: tx.now })
  id
}
