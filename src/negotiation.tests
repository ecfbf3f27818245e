// Takes generated steps through the real mutations, and through a plain model that's written from
// NOTES.md. The proofs say what can't happen, and this also shows that every allowed step works.
import calls { Edit, Seen }
import server/backend
import server/saved_state
import ../share/costs { outbound }
import ../share/details { Currency }
import ../share/terms { Rate }
import ./costing
import ./deals
import ./decisions
import ./fixtures { counteroffer, details_for, opening_offer, third_offer }
import ./history
import ./overview
import ./overview { Stage }
import ./repricing
import ./repricing_plan { plan }
import ./roles { Role }
import ./rounds
import ./state { State }
import ./versions { Version }

type Person = ann | bo | di
type Terms = first | second | third

// Kenya is in all three offers, Uganda only in the second, and Togo in none.
type Place = kenya | uganda | togo
type Price = free | dear

type Act =
  | record(Terms)
  | correct(Terms, first_id: u8, is_respaced: Bool)
  | rename(Terms)
  | set_cost(Place, Price?)
  | use_cost(Place, Price)  // from another deal
  | ask
  | approve
  | send_back
  | agree
  | close
  | reopen
  | take_over
  | comment

// Anyone may hold any role for one turn, since an admin can change roles at any time.
data Turn { by: Person, role: Role, act: Act, is_from_old_screen: Bool }

data Model {
  rounds: List<Terms> = [],
  partner: Terms = :first,
  manager: Person = :ann,
  stage: Stage = :no_rounds,
  authors: List<Person> = [],
  entries: Int = 1,
  corrections: List<(Terms, Terms)> = [],  // Each has what it replaced, and with what.
  costs: Map<Place, Price> = Map(),
  is_screen_outdated: Bool = false,
}

table is_in_role(role: Role, act: Act) -> Bool {
  :viewer   | _                                  => false
  :director | :approve or :send_back or :comment => true
  :director | _                                  => false
  _         | :approve or :send_back             => false
  _         | _                                  => true
}

// Returns whether the turn is accepted.
fn Model.play(edit self, turn: Turn) -> Bool {
  if not is_in_role(turn.role, turn.act) { return false }
  if turn.act is :use_cost(place, price) {
    is_listed = @costs.has(place) and @stage is not :agreed | :closed
    return not is_listed or @play(Turn { ..turn, act: :set_cost(place, price) })
  }

  needs_screen =
    turn.act is not :correct(_, _, _) | :rename(_) | :set_cost(_, _) | :take_over | :comment
  if needs_screen and turn.is_from_old_screen and @is_screen_outdated { return false }
  if @changes_nothing(turn) { return true }
  if not @allows(turn) { return false }

  afresh: Stage = if @rounds.is_empty() { :no_rounds } else { :negotiating }
  match turn.act {
    :record(next) => {
      @rounds.push(next)
      @authors = []
      @stage = :negotiating
    }
    :correct(next, _, _) => {
      @corrections.push((@rounds[@rounds.size - 1], next))
      @rounds[@rounds.size - 1] = next
      @stage = afresh
    }
    :rename(next) => {
      @partner = next
      @stage = afresh
    }
    :set_cost(place, price) => {
      if price is some(it) { @costs[place] = it } else { _ = @costs.swap_remove(place) }
      if @rounds.last() is some(latest) and has_place(latest, place) {
        @stage = afresh
        @authors.push(turn.by)
        @is_screen_outdated = true
      }
    }
    :ask => @stage = :awaiting_approval
    :approve => @stage = :approved
    :send_back => @stage = :sent_back
    :agree => @stage = :agreed
    :close => @stage = :closed
    :reopen => @stage = afresh
    :take_over => @manager = turn.by
    :comment | :use_cost(_, _) => {}
  }

  if turn.act is :record(_) | :correct(_, _, _) | :rename(_) { @authors.push(turn.by) }
  if turn.act is not :ask | :approve | :agree | :take_over | :comment | :set_cost(_, _) {
    @is_screen_outdated = true
  }

  @entries += 1
  true
}

fn Model.changes_nothing(self, turn: Turn) -> Bool {
  match turn.act {
    :correct(next, _, _) => @rounds.last() == next
    :rename(next) => @partner == next
    :set_cost(place, price) => @costs.get(place) == price
    :take_over => @manager == turn.by
    else => false
  }
}

fn Model.allows(self, turn: Turn) -> Bool {
  is_open = @stage is not :agreed | :closed
  match turn.act {
    :record(_) | :rename(_) | :set_cost(_, _) | :close | :take_over => is_open
    :correct(_, _, _) | :send_back => is_open and @stage is not :no_rounds
    :ask => @stage is :negotiating | :sent_back
    :approve =>
      (@stage is :negotiating | :awaiting_approval | :sent_back) and not @authors.has(turn.by)
    :agree => @stage is :approved
    :reopen => @stage is :closed
    :comment | :use_cost(_, _) => true
  }
}

table has_place(chosen: Terms, place: Place) -> Bool {
  _       | :kenya  => true
  :second | :uganda => true
  _       | _       => false
}

table rate_of(price: Price) -> Rate {
  :free => 0
  :dear => 0.5
}

fn offer_for(chosen: Terms) -> Offer {
  match chosen {
    :first => opening_offer()
    :second => counteroffer()
    :third => third_offer()
  }
}

// A form gives its rows any ids that it likes, and the model knows nothing of them.
fn with_ids_from(first_id: Int, take offer: Offer) -> Offer {
  var lines = copy offer.lines
  for i in 0..lines.size { lines[i].id = first_id + i }
  Offer { ..offer, lines }
}

// The real book, with one deal, a screen that was left open on it, and a deal to take costs from.
data Book { db: State, id: Text, source_id: Text, now: Moment, old_screen: Version }

fn Book.new() -> Book {
  now = Moment.epoch() + 24h * 365 * 60
  var db = state.empty(), tx = saved_state.fake_tx("ann", now, Role.manager.rank)
  id = deals.open(edit db, edit tx, details_for("first")) catch _ { panic("a manager may") }
  source_id = deals.open(edit db, edit tx, details_for("source")) catch _ { panic("a manager may") }
  Book { db, id, source_id, now, old_screen: Version { deal_id: id, round: 0, revision: 0 } }
}

fn Book.deal(self) -> Deal { @db.deals.get(@id) else panic("it was opened") }

fn Book.version(self) -> Version {
  Version { deal_id: @id, round: @deal().round_count(), revision: @deal().revision }
}

fn Book.set_source_cost(edit self, name: Str, rate: Rate) {
  var tx = saved_state.fake_tx("ann", @now + 30s, Role.manager.rank)
  source = @db.deals.get(@source_id) else panic("it was opened")
  change = outbound(name, source.costs.first_where(cost => cost.destination == name)?.rate, rate)
  costing.save(edit @db, edit tx, @source_id, Seen.of(Currency.usd), [change]) catch _ {
    panic("a manager may")
  }
}

// The source has its own spellings.
fn source_name(place: Place) -> Text { "{place.name.upper_ascii()} - MOBILE" }

// Returns whether the turn is accepted. As in the store, one that's refused saves nothing.
fn Book.play(edit self, turn: Turn) -> Bool {
  if turn.act is :use_cost(place, price) { @set_source_cost(source_name(place), rate_of(price)) }
  @now += 1m
  var db = copy @db, tx = saved_state.fake_tx(turn.by.name, @now, turn.role.rank)
  seen = Seen.of(if turn.is_from_old_screen { @old_screen } else { @version() })
  deal = @deal()
  {
    match turn.act {
      :record(next) => rounds.record(edit db, edit tx, seen, offer_for(next))
      :correct(next, first_id, is_respaced) => {
        saved = deal.latest?.offer else opening_offer()
        var typed = with_ids_from(first_id, offer_for(next))

        // By themselves, stray spaces have to change nothing.
        if is_respaced and with_ids_from(0, saved) == offer_for(next) {
          typed.lines[0].destination = " {typed.lines[0].destination.replace(" ", "\u{a0} ")}"
        }

        change = Edit.of(saved, typed)
        _ = rounds.correct(edit db, edit tx, @id, deal.round_count(), change)
      }
      :rename(next) =>
        _ = deals.set_details(edit db, edit tx, @id, Edit.of(deal.details, details_for(next.name)))
      :set_cost(place, price) => {
        name = "{place.name} mobile"
        was = deal.costs.first_where(cost => cost.destination == name)?.rate
        change = outbound(name, was, price.map(rate_of))
        costing.save(edit db, edit tx, @id, Seen.of(Currency.usd), [change])
      }
      :use_cost(place, _) => {
        user = backend.fake_user(turn.by.name)
        shown = plan(db, user, @source_id, terms.route(source_name(place), :outbound))
        _ = repricing.confirm(user, edit db, edit tx, Seen.of(shown))
      }
      :ask => decisions.ask(edit db, edit tx, seen, "")
      :approve => decisions.approve(edit db, edit tx, seen, "")
      :send_back => decisions.send_back(edit db, edit tx, seen, "No")
      :agree => decisions.agree(edit db, edit tx, seen)
      :close => deals.close(edit db, edit tx, seen)
      :reopen => deals.reopen(edit db, edit tx, seen)
      :take_over => deals.take_over(edit db, edit tx, @id)
      :comment => history.comment(edit db, edit tx, @id, "Noted")
    }
  } catch _ {
    return false
  }

  saved_state.run_rules(@db, db, edit tx)
  expect tx.broken_rule is none
  @db = db
  true
}

fn play_both(edit book: Book, edit model: Model, turn: Turn) {
  expect book.play(turn) == model.play(turn)

  deal = book.deal()
  saved = book.db.earlier_rounds.all().values() + (deal.latest.map(round => [round]) else [])
  expect saved.map(round => with_ids_from(0, round.offer)) == model.rounds.map(offer_for)
  expect overview.stage(deal) == model.stage
  expect deal.details.partner == model.partner.name and deal.manager_id == model.manager.name
  expect book.db.history.count_under(book.id) == model.entries
  expect Map.of(deal.costs, cost => (Text(cost.destination), cost.rate))
    == Map.of(model.costs.keys(), place => ("{place.name} mobile", rate_of(model.costs[place])))

  kept = book.db.corrections.all().values()
  expect kept.map(it => (with_ids_from(0, it.replaced.offer), with_ids_from(0, it.offer)))
    == model.corrections.map(((was, now)) => (offer_for(was), offer_for(now)))
}

// The turn of whoever's job it usually is.
fn usual(act: Act) -> Turn {
  (by, role): (Person, Role) = if act is :approve | :send_back {
    (:di, :director)
  } else {
    (:ann, :manager)
  }

  Turn { by, role, act, is_from_old_screen: false }
}

// Most are usual turns, since any other is likely to be refused, and then the deal gets nowhere.
type Drawn = usually(Act) | from_old_screen(Act) | anyhow(Turn) | open_a_screen | get_approval

test "a deal goes as a plain model of the rules says" (steps: List<Drawn>) {
  var book = Book(), model = Model {}
  for step in steps {
    turns: List<Turn> = match step {
      :usually(act) => [usual(act)]
      :from_old_screen(act) => [Turn { ..usual(act), is_from_old_screen: true }]
      :anyhow(turn) => [turn]
      :get_approval => [usual(:record(:second)), usual(:approve)]
      :open_a_screen => {
        book.old_screen = book.version()
        model.is_screen_outdated = false
        []
      }
    }

    for turn in turns { play_both(edit book, edit model, turn) }
  }
}
