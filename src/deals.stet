// The book of deals.
import calls { Edit, Seen }
import server/backend { Tx, User }
import ../share/costs { Costs }
import ../share/details { Details }
import ../share/terms
import ./access
import ./account
import ./events { Event }
import ./negotiation { Deal }
import ./overview { Stage, Summary }
import ./state { State }
import ./versions { Version }

pub data ListedDeal {
  key id: Text,
  details: Details,
  manager: Text,
  updated: Moment,
  stage: Stage,
  latest: Summary?,
  needs_me: Bool,
}

export query list(user: User, db: State) -> List<ListedDeal> {
  access.deals(db, user).map(((id, deal)) => ListedDeal {
    id,
    details: deal.details,
    manager: account.name_of(db, deal.manager_id),
    updated: deal.updated,
    stage: overview.stage(deal),
    latest: deal.latest.map(round => {
      overview.summary(
        round,
        access.earlier_round(db, user, id, round.number - 1),
        Costs(deal.costs),
      )
    }),
    needs_me: needs(user, deal),
  })
}

// Whether the next step in the deal is this person's.
fn needs(user: User, deal: Deal) -> Bool {
  round = deal.latest else return false
  allowed = access.allowed(user)
  match overview.stage(deal) {
    :awaiting_approval => allowed.has(:review) and not round.authors.has(user.id)
    :approved | :sent_back => allowed.has(:negotiate) and deal.manager_id == user.id
    else => false
  }
}

// The destinations in each deal's latest round, to suggest as someone types.
export query destinations(user: User, db: State) -> List<Text> {
  var names = Set<Text>()
  for (_, deal) in access.deals(db, user) {
    round = deal.latest else continue
    for line in round.offer.lines { names.add(terms.tidy(line.destination)) }
  }

  names.keys().sorted()
}

// Returns the new deal's id.
export mutation open(edit db: State, edit tx: Tx, details: Details) -> Text {
  access.permit(tx.role, :negotiate)
  id = tx.new_id()
  db.deals.insert(id, Deal { details, manager_id: tx.user_id, updated: tx.now })
  db.log(edit tx, id, :opened)
  id
}

// Returns the details as they're saved. Saving them as they were keeps an approval.
export mutation set_details(
  edit db: State,
  edit tx: Tx,
  id: Text,
  change: Edit<Details>,
) -> Details {
  var deal = access.deal_to_change(db, tx, id, :negotiate)
  details = change.over(deal.details)
  if details == deal.details { return details }
  event = Event.details_changed(deal.details, details, deal.is_approved())
  deal.set_details(details, tx.user_id)
  db.save(edit tx, id, deal, event)
  details
}

export mutation close(edit db: State, edit tx: Tx, seen: Seen<Version>) {
  claim if succeeds { seen.value.is_current(old db) }
  claim if succeeds { db.deals.row(seen.value.deal_id)?.status is some(:closed) }

  var deal = access.deal_as_seen(db, tx, seen, :negotiate)
  deal.close()
  db.save(edit tx, seen.value.deal_id, deal, :closed)
}

export mutation reopen(edit db: State, edit tx: Tx, seen: Seen<Version>) {
  claim if succeeds { seen.value.is_current(old db) }
  claim if succeeds { db.deals.row(seen.value.deal_id)?.status is some(:open) }

  var deal = access.deal_as_seen(db, tx, seen, :negotiate)
  deal.reopen()
  db.save(edit tx, seen.value.deal_id, deal, :reopened)
}

export mutation take_over(edit db: State, edit tx: Tx, id: Text) {
  var deal = access.deal_to_change(db, tx, id, :negotiate)
  if deal.manager_id == tx.user_id { return }
  deal.hand_to(tx.user_id)
  db.save(edit tx, id, deal, :took_over)
}
