// One deal's cost is used in the others through the page. src/repricing.tests has the sums.
import test_tabs { BrowserTab, css }
import server/scenarios { becomes_true, wait }
import ../share/costs { elsewhere, outbound }
import ../share/terms { we_send }
import ./account { signed_in }
import ./decisions
import ./fixtures { agree, approve, deal_at, kenya, kenya_deal, rates, save_costs, seen }
import ./history
import ./main { play, play_with_small_changes }
import ./people { invited }
import ./repricing { Book }
import ./deals

with scenarios, test_tabs

const use_kenya = "Use in other deals: Kenya Mobile (we send)"

fn open_dialog(book: Book) -> BrowserTab {
  tab = book.ann.open_tab("/deals/{book.a}/costs")
  tab.click(use_kenya)
  tab
}

fn listed(tab: BrowserTab) -> List<Text> { tab.texts(css("dialog tbody tr")) }

fn entries(book: Book, id: Str) -> Int { book.ann.send(Server.history.of_deal(id)).size }

test "the dialog gives each deal's cost and margins, and confirming puts those in the book" {
  play(() => {
    book = Book()
    (in_a, in_b) = (entries(book, book.a), entries(book, book.b))
    tab = open_dialog(book)
    expect tab.is_visible("This deal's cost for Kenya Mobile (we send) is 0.1300 USD a minute.")
    expect listed(tab) == [
      "Baltic Q2 swap 0.1200 $10,000.00 $15,000.00",
      "Coral Q2 swap 0.1400 $11,000.00 $9,000.00",
    ]
    tab.set_network(each(:ok, :lost_reply(1)))
    tab.click("Change 2 deals")
    expect becomes_true(15s, () => tab.is_visible("2 deals were changed."))
    expect entries(book, book.a) == in_a and entries(book, book.b) == in_b + 1

    wait(1s)
    tab.click(use_kenya)
    expect tab.is_visible("There are no other open deals in USD with a different cost for it.")
    expect tab.texts(css(".repricing form button")) == ["Close"]
    tab.visit("/?sort=partner")
    expect tab.texts(css("tr:not(:first-child) td:nth-child(4)")) == ["$15,000.00", "$9,000.00"]
    tab.visit("/deals/{book.c}/costs")
    expect tab.texts(css(".costs td:nth-child(odd)"))
      == ["Poland Mobile", "0.0150", "KENYA - MOBILE", "0.1300"]
    tab.visit("/deals/{book.b}")
    expect tab.texts(css(".history p"))[0]
      == "ann changed the costs. Round 1's margin went from $10,000.00 to $15,000.00."
    expect tab.texts(css(".history li:first-child .changed-cost"))
      == ["Kenya Mobile (we send): 0.1200 → 0.1300"]
  })
}

test "a deal with no rounds, or with a line that lacks a cost, has no margin but gets the cost" {
  play(() => {
    book = Book()
    lines = [we_send(kenya, 100, 0.1), we_send("Uganda Mobile", 100, 0.3)]
    ids = [
      deal_at(book.bo, "Delta", [], [elsewhere(kenya, 0.12)]),
      deal_at(book.bo, "Elbe", lines, [elsewhere(kenya, 0.12)]),
    ]
    tab = open_dialog(book)
    expect listed(tab)[2..]
      == ["Delta Q2 swap 0.1200 No margin No margin", "Elbe Q2 swap 0.1200 No margin No margin"]
    tab.click("Change 4 deals")
    for id in ids { expect rates(book.ann, id) == [0.13] }
  })
}

test "a cost of zero is a cost, and canceling changes nothing" {
  play(() => {
    book = Book()
    save_costs(book.ann, book.a, [outbound(kenya, 0.13, 0)])
    before = book.ann.send(Server.deals.list())
    tab = open_dialog(book)
    expect listed(tab)[0] == "Baltic Q2 swap 0.1200 $10,000.00 −$50,000.00"
    expect tab.is_focused("Cancel")
    tab.click("Cancel")
    expect tab.count(css(".repricing")) == 0 and book.ann.send(Server.deals.list()) == before
  })
}

test "managers and admins have the button for each saved cost, even once its deal is agreed" {
  play(() => {
    (ann, di) = (invited("ann").0, invited("di", :director).0)
    id = deal_at(ann, "Andes", [we_send("Togo", 1, 1)], [elsewhere(kenya, 0.13)])
    other = kenya_deal(ann, "Baltic")
    approve(di, id)
    agree(ann, id)
    for person in [di, invited("vi", :viewer).0] {
      expect person.open_tab("/deals/{id}/costs").count(css("td button")) == 0
    }

    tab = each(copy ann, signed_in("admin")).open_tab("/deals/{id}/costs")
    expect tab.texts(css("tbody tr"))
      == ["Togo We send No cost", "Kenya Mobile We send 0.1300 Use in other deals"]
    tab.click(use_kenya)
    tab.click("Change 1 deal")
    expect tab.is_visible("1 deal was changed.") and rates(ann, other) == [0.13]
  })
}

test "the dialog marks each deal that would lose its review" {
  play(() => {
    (book, di) = (Book(), invited("di", :director).0)
    approve(di, book.b)
    book.ann.send(Server.decisions.ask(seen(di, book.c), ""))
    di.send(Server.decisions.send_back(seen(di, kenya_deal(book.bo, "Delta")), "No"))
    expect open_dialog(book).texts(css("dialog td:first-child")) == [
      "Baltic Q2 swap Its approval will be lost.",
      "Coral Q2 swap Its request for approval will be lost.",
      "Delta Q2 swap A director's objection will be cleared.",
    ]
  })
}

test "a colleague's change while the dialog is open stops the first press, and is then shown" {
  play(() => {
    book = Book()
    tab = open_dialog(book)
    save_costs(book.bo, book.b, [outbound(kenya, 0.12, 0.15)])
    wait(each(0s, 15s))
    tab.click("Change 2 deals")
    expect tab.has_text(css(".repricing"), "has changed") and rates(book.ann, book.b) == [0.15]
    expect listed(tab)[0] == "Baltic Q2 swap 0.1500 $25,000.00 $15,000.00"
    wait(1s)
    tab.click("Change 2 deals")
    expect rates(book.ann, book.b) == [0.13]
  })
}

test "a deal that joins the list while the dialog is open isn't changed by the first press" {
  play(() => {
    book = Book()
    tab = open_dialog(book)
    late = kenya_deal(book.bo, "Delta")
    wait(each(0s, 15s))
    tab.click(css(".repricing .primary"))
    expect tab.has_text(css(".repricing"), "has changed") and rates(book.ann, late) == [0.12]
    wait(1s)
    tab.click("Change 3 deals")
    expect rates(book.ann, late) == [0.13]
  })
}

test "a cost that's removed while its dialog is open leaves nothing to confirm" {
  play(() => {
    book = Book()
    tab = open_dialog(book)
    save_costs(book.bo, book.a, [outbound(kenya, 0.13, none)])
    if each(true, false) { tab.click("Change 2 deals") }
    expect becomes_true(15s, () => tab.has_text(css(".repricing"), "no longer has that cost"))
    expect not tab.is_visible("Change 2 deals") and rates(book.ann, book.b) == [0.12]
  })
}

test "a margin with too many digits for a float is shown and confirmed exactly" {
  set_time_limit(120s)
  play(() => {
    book = Book()
    zones = List.filled_by(499, i => we_send("Zone {i}", 10_000_000_000, 100))
    costs = zones.map(line => elsewhere(line.destination, 0)) + [elsewhere(kenya, 0.12)]
    _ = deal_at(book.bo, "Delta", zones + [we_send(kenya, 1, 0.15)], costs)
    tab = open_dialog(book)
    expect listed(tab)[2]
      == "Delta Q2 swap 0.1200 −$499,000,000,000,000.03 −$499,000,000,000,000.02"
    tab.click("Change 3 deals")
    expect tab.is_visible("3 deals were changed.")
  })
}

test "a use that's too large to save changes no deal, and the dialog says so" {
  play_with_small_changes(() => {
    book = Book()
    costs = List.filled_by(50, i => elsewhere("{"𝔸".repeat(78)}{i}", 1)) + [elsewhere(kenya, 0.12)]
    for _ in 0..4 { _ = deal_at(book.bo, "Delta", [], costs) }
    before = book.ann.send(Server.deals.list())
    tab = open_dialog(book)
    tab.click("Change 6 deals")
    expect tab.has_text(css(".repricing"), "too large to save at once, so no deal was changed")
    expect book.ann.send(Server.deals.list()) == before and rates(book.ann, book.b) == [0.12]
  })
}
