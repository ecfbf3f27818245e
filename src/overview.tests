// These read the deal's screen back, and compare it with the sums in fixtures.tests.
import test_tabs { css }
import server/scenarios { becomes_true }
import ../share/terms { Rate, Side, they_send, we_send }
import ./fixtures { counteroffer, deal_with, offer, opening_offer, record, third_offer }
import ./main { play }
import ./page_helpers { figures, rows_of }
import ./people { invited }

with scenarios, test_tabs

test "an opening offer shows its terms, what each side pays, and the net value" {
  play(() => {
    id = deal_with(invited("ann").0, [opening_offer()])
    tab = invited("vi", :viewer).0.open_tab("/deals/{id}")
    expect figures(tab) == ["$7,000.00", "$70,000.00", "$63,000.00"]
    expect tab.texts(css(".inbound td")) == [
      "Poland Mobile", "3,000,000", "0.0200", "No cost", "No margin", "$60,000.00",
      "Spain Fixed", "1,000,000", "0.0100", "No cost", "No margin", "$10,000.00",
    ]
    expect tab.texts(css(".outbound td")) == [
      "Kenya Mobile", "500,000", "0.1100", "No cost", "No margin", "$55,000.00",
      "Ghana Mobile", "40,000", "0.2000", "No cost", "No margin", "$8,000.00",
    ]
    expect tab.texts(css(".terms .sum span"))
      == ["They pay us", "$70,000.00", "We pay them", "$63,000.00"]
    expect tab.count(css(".verdict")) == 0
  })
}

test "a rate cut that's canceled by a dropped and an added destination is shown up" {
  play(() => {
    (ann, _) = invited("ann")
    tab = ann.open_tab("/deals/{deal_with(ann, [opening_offer(), counteroffer()])}")
    expect tab.is_visible("Their concession is canceled")
    expect tab.is_visible(
      "They gave $5,000.00 but took back $13,000.00, so we're $8,000.00 worse off."
    )
    expect figures(tab) == ["−$1,000.00", "−$8,000.00", "$5,000.00", "$13,000.00"]
    expect tab.texts(css(".moves tr:not(.sum) td:nth-child(2)"))
      == ["Rate 0.1100 → 0.1000", "Dropped: 1,000,000 min at 0.0100", "Added: 10,000 min at 0.3000"]
    expect tab.texts(css(".moves tr:not(.sum) td .effect"))
      == ["+$5,000.00", "−$10,000.00", "−$3,000.00"]
    expect tab.texts(css(".moves .sum .effect")) == ["−$8,000.00"]

    // The running total goes from 0 to 5,000, -5,000 and -8,000, in a drawing that spans 13,000.
    bars =
      [1, 2, 3].map(row => tab.attribute(css(".moves tr:nth-child({row}) .bar"), "style") else "")
    expect bars
      == ["left: 61.5%; width: 38.5%;", "left: 23.1%; width: 76.9%;", "left: 0%; width: 23.1%;"]
  })
}

test "each verdict is put in its own words, and only the partner's canceled concessions are flagged" {
  // Both rates begin at 1, on 100 minutes each. Each side gives by paying more.
  cases: List<(Side, Rate, Rate, Text, Bool)> = [
    (:partner, 1.5, 1, "They gave ground They gave $50.00, and took nothing back.", false),
    (
      :partner,
      1.5,
      1.2,
      "Their concession is partly canceled They gave $50.00 but took back $20.00, so we're $30.00 better off.",
      true,
    ),
    (
      :partner,
      1.5,
      1.5,
      "Their concession is canceled They gave $50.00 but took back $50.00, so the net value hasn't moved.",
      true,
    ),
    (
      :partner,
      1,
      1.2,
      "They only asked for more They took $20.00, and gave nothing for it.",
      false,
    ),
    (:us, 1, 1.5, "We gave ground We gave $50.00, and took nothing back.", false),
    (
      :us,
      1.2,
      1.5,
      "Our concession is partly canceled We gave $50.00 but took back $20.00, so we're $30.00 worse off.",
      false,
    ),
    (
      :us,
      1.7,
      1.5,
      "Our concession is canceled We gave $50.00 but took back $70.00, so we're $20.00 better off.",
      false,
    ),
    (:us, 1.2, 1, "We only asked for more We took $20.00, and gave nothing for it.", false),
  ]
  play(() => {
    (ann, _) = invited("ann")
    tab = ann.open_tab("/")
    for (made_by, they_pay, we_pay, words, is_flagged) in cases {
      before = offer(:us, [they_send("Peru", 100, 1), we_send("Chad", 100, 1)])
      after = offer(made_by, [they_send("Peru", 100, they_pay), we_send("Chad", 100, we_pay)])
      tab.visit("/deals/{deal_with(ann, [before, after])}")
      expect tab.texts(css(".verdict")) == ["By net value {words}"]
      expect tab.count(css(".verdict.misleading")) == Int(is_flagged)
    }

    tab.visit("/")
    expect tab.texts(css(".flag")).sorted()
      == ["Their concession is canceled", "Their concession is partly canceled"]
  })
}

test "a colleague's new round appears, and the earlier ones can still be read" {
  play(() => {
    (ann, _) = invited("ann")
    id = deal_with(ann, [opening_offer(), counteroffer()])
    tab = invited("di", :director).0.open_tab("/deals/{id}")
    record(ann, id, third_offer())
    expect becomes_true(15s, () => tab.is_visible("Round 3: Our offer"))
    expect tab.is_visible(
      "We gave $2,100.00 but took back $6,000.00, so we're $3,900.00 better off."
    )
    expect figures(tab) == ["$2,900.00", "+$3,900.00", "$6,000.00", "$2,100.00"]
    expect tab.texts(css(".moves tr:not(.sum) td .effect"))
      == ["−$2,100.00", "+$3,000.00", "+$3,000.00"]
    expect tab.texts(css(".rounds .amounts"))
      == ["$2,900.00 +$3,900.00", "−$1,000.00 −$8,000.00", "$7,000.00"]

    tab.click("Round 2")
    expect tab.is_visible("Round 2: Their offer") and figures(tab)[0] == "−$1,000.00"
  })
}

test "a round that repeats the one before says that nothing changed" {
  play(() => {
    (ann, _) = invited("ann")
    tab = ann.open_tab("/deals/{deal_with(ann, [opening_offer(), opening_offer()])}")
    expect tab.is_visible("Nobody gave ground") and tab.is_visible("No line has changed.")
    expect figures(tab) == ["$7,000.00", "$0.00", "$0.00", "$0.00"]
  })
}

test "a round can be compared with any earlier one" {
  play(() => {
    (ann, _) = invited("ann")
    id = deal_with(ann, [opening_offer(), counteroffer(), third_offer()])
    tab = ann.open_tab("/deals/{id}")
    tab.type("Compare with", "1")

    // Uganda came and went in between, so it isn't listed.
    expect tab.texts(css(".moves tr:not(.sum) td .effect"))
      == ["−$10,000.00", "−$2,100.00", "+$5,000.00", "+$3,000.00"]
    expect figures(tab) == ["$2,900.00", "−$4,100.00", "$8,000.00", "$12,100.00"]

    tab.visit("/deals/{id}?round=2&since={each(0, 2, 3)}")
    expect tab.is_visible("What changed since round 1")
  })
}

test "an offer is also set against its maker's own last one" {
  play(() => {
    (ann, _) = invited("ann")
    tab = ann.open_tab("/deals/{deal_with(ann, [opening_offer(), counteroffer(), third_offer()])}")
    expect tab.is_visible(
      "Against our own last offer, in round 1, it's −$4,100.00 for us by net value."
    )
    tab.click("our own last offer")
    expect tab.is_visible("What changed since round 1") and tab.count(css(".own-last")) == 0
    tab.click("Round 2")
    expect tab.count(css(".own-last")) == 0
  })
}

test "the chart has each round's net value, and a line through each side's offers" {
  play(() => {
    (ann, _) = invited("ann")
    tab = ann.open_tab("/deals/{deal_with(ann, [opening_offer(), counteroffer(), third_offer()])}")
    expect tab.texts(css(".chart > text")) == ["$7,000.00", "−$1,000.00"]

    // 7,000 is at 26 and -1,000 at 114, so 2,900 is at 114 - 88 × 3,900 / 8,000.
    heights =
      [1, 2, 3].map(n => tab.attribute(css(".chart g:nth-of-type({n}) circle"), "cy") else "")
    expect heights == ["26", "114", "71.1"]
    expect tab.attribute(css(".chart line.us"), "y2") == "71.1"
    expect tab.count(css(".chart line.partner")) == 0
  })
}

test "a round downloads as a spreadsheet, with its changes if it has any" {
  play(() => {
    id = deal_with(invited("ann").0, [opening_offer(), counteroffer()])
    tab = invited("vi", :viewer).0.open_tab("/deals/{id}")
    tab.click("Download")
    tab.click("Round 1")
    tab.click("Download")
    [second, first] = tab.downloads() else panic("two were downloaded")
    expect second.name == "Savanna Telecom - Q2 swap - round 2.csv"
    expect rows_of(second.text()) == [
      "Destination,Direction,Minutes,Rate,Value to us (USD),Minutes in round 1,Rate in round 1,"
        + "Value in round 1,Effect of the rate on net value,Effect of the minutes on net value,"
        + "Change in net value,Cost,Margin (USD)",
      "Poland Mobile,They send,3000000,0.020000,60000.00,3000000,0.020000,60000.00,0.00,0.00,0.00,No cost,No margin",
      "Kenya Mobile,We send,500000,0.100000,-50000.00,500000,0.110000,-55000.00,5000.00,0.00,5000.00,No cost,No margin",
      "Ghana Mobile,We send,40000,0.200000,-8000.00,40000,0.200000,-8000.00,0.00,0.00,0.00,No cost,No margin",
      "Uganda Mobile,We send,10000,0.300000,-3000.00,,,,0.00,-3000.00,-3000.00,No cost,No margin",
      "Spain Fixed,They send,,,,1000000,0.010000,10000.00,0.00,-10000.00,-10000.00,No cost,",
    ]
    expect rows_of(first.text())[3]
      == "Kenya Mobile,We send,500000,0.110000,-55000.00,No cost,No margin"
  })
}

test "the largest change lists every line, and its total is exact" {
  set_time_limit(120s)
  play(() => {
    (ann, _) = invited("ann")
    before = List.filled_by(500, i => we_send("Old {i}", 10_000_000_000, 100))
    after = List.filled_by(500, i => they_send("New {i}", 9_999_999_999, 99.999999))
    tab = ann.open_tab("/deals/{deal_with(ann, [offer(:us, before), offer(:partner, after)])}")
    expect tab.count(css(".moves tr:not(.sum) td .effect")) == 1_000
      and tab.count(css(".inbound tbody tr")) == 500

    // Each old line cost 1,000,000,000,000.00, and each new one brings 999,999,989,900.00.
    expect tab.texts(css(".moves .sum .effect")) == ["+$999,999,994,950,000.00"]
  })
}
