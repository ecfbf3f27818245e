// A name may run from right to left, or ask for that, but the app's own words stay in order.
import test_tabs { BrowserTab, css }
import server/scenarios
import ./fixtures { counteroffer, deal_with, opening_offer }
import ./main { play }
import ./people { invited }

with scenarios, test_tabs

// How far the figure is from the end of the dialog's sentence, as a browser lays it out.
fn room_after_figure(tab: BrowserTab) -> F64 {
  tab.click("Approve")
  (sentence, figure) =
    (tab.bounding_box(css("dialog strong")), tab.bounding_box(css("dialog .amount")))
  (sentence.x + sentence.width) - (figure.x + figure.width)
}

test "the figure that's being approved keeps its place, whatever the partner is called" {
  set_time_limit(120s)
  play(() => {
    (ann, di) = (invited("ann").0, invited("di", :director).0)
    partners: List<Text> = [
      "Savanna",
      "Savanna\u{202e} Telecom",
      "اتصالات",
      "S\u{2069}\u{202e}T",
      "S\u{2067}א",
      "א\u{2029}\u{202e}T",
    ]
    rooms = partners.map(partner => {
      id = deal_with(ann, [opening_offer(), counteroffer()], partner: partner)
      room_after_figure(di.open_tab("/deals/{id}"))
    })

    for room in rooms { expect (room - rooms[0]).abs() < 1.0 }
  })
}
