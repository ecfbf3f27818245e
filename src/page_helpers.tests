// How the scenes read a screen, and the steps that they take on one.
import csv
import test_tabs { BrowserTab, css }
import server/scenarios { TestClient }
import ./fixtures { deal_with, opening_offer }
import ./people { invited }

// The large figures above the tables.
pub fn figures(tab: BrowserTab) -> List<Text> { tab.texts(css(".stats dd")) }

// Each change's effect, followed by the total. Where there are margins, each figure by margin comes
// before the same one by net value.
pub fn effects(tab: BrowserTab) -> List<Text> { tab.texts(css(".moves .effect")) }

// The round's stage.
pub fn badge(tab: BrowserTab) -> Text { tab.texts(css(".approval .badge")).join(" ") }

// The rows of a download. The writer may quote any cell, so this reads them back.
pub fn rows_of(sheet: Str) -> List<Text> { csv.rows(sheet, ',').map(cells => cells.join(",")) }

// Pastes a sheet into the form for a round, or for costs.
pub fn paste(tab: BrowserTab, rows: Str) {
  tab.click("Paste from a spreadsheet")
  tab.paste("Rows", rows)
  tab.click("Use these rows")
}

// Returns Ann, her deal's id, and her tab, in which she's answering the opening offer.
pub fn answering() -> (TestClient, Text, BrowserTab) {
  (ann, _) = invited("ann")
  id = deal_with(ann, [opening_offer()])
  tab = ann.open_tab("/deals/{id}")
  tab.click("Record round 2")
  (ann, id, tab)
}
