// Costs are read and set through the page.
import test_tabs { BrowserTab, css }
import server/scenarios
import ../share/costs { elsewhere, outbound }
import ../share/margins { with_uganda }
import ./costing { with_costs }
import ./fixtures { add_costs, deal_with, offer, record, save_costs }
import ./main { play }
import ./people { invited }

with scenarios, test_tabs

fn listed(tab: BrowserTab) -> List<Text> { tab.texts(css(".costs tbody tr")) }

test "anyone can read the costs, after each line of any round that lacks one" {
  play(() => {
    (ann, _, id) = with_costs()
    record(ann, id, offer(:us, with_uganda()))
    record(ann, id, offer(:us, with_uganda()))
    save_costs(ann, id, [outbound("Ghana Mobile", 0.29, none), outbound("Chad", none, 0)])
    tab = invited("vi", :viewer).0.open_tab("/deals/{id}")
    tab.click("Costs")
    expect listed(tab) == [
      "Uganda Mobile We send No cost",
      "Ghana Mobile We send No cost",
      "Poland Mobile They send 0.0150",
      "Chad We send 0.0000",
      "Kenya Mobile We send 0.1200",
    ]

    tab.visit("/deals/{deal_with(ann, [])}/costs")
    expect tab.is_visible("No costs yet.")
  })
}
