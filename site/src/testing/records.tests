// The record as the page shows it, and as the browser stores it.
import json { Json }
import test_tabs { BrowserTab, css }
import ../rules/bill { Bill }

pub const seen_notice = "You’ve seen this show before, so this statement isn’t in your record."
pub const unsaved_notice = "This statement couldn’t be saved on this device."
pub const empty_notice = "No case has counted yet."

pub const could_be_luck = "That could still be luck."
pub const getting_to_you = "She’s getting to you."
pub const no_misses = "No misses to compare with luck yet."

pub fn luck_line(picked: Str, by_luck: Str, conclusion: Str) -> Text {
  "When you missed a detail that she’d changed, you picked her version {picked}. Luck alone would give {by_luck}. {conclusion}"
}

// The words beside each of the five bars.
pub fn bars(tab: BrowserTab) -> List<Text> { tab.texts(css(".legend span")) }

// The record's heading, and any sentences but the one about luck.
pub fn record_notes(tab: BrowserTab) -> List<Text> {
  tab.texts(css(".bars > h2, .bars > p:not(.luck)"))
}

pub fn reload_record(tab: BrowserTab) -> List<Text> {
  tab.reload()
  tab.click("Your record")
  record_notes(tab)
}

// These are written apart from the page's own types, so that a change to what it stores is noticed.
pub data StoredMark { treatment: Text, verdict: Text, source: Text? = none }
pub data StoredMiss { lineup_size: Int, is_her_version: Bool }

pub data StoredEntry {
  bill: Bill,
  case_number: Int,
  marks: List<StoredMark> = [],
  misses: List<StoredMiss>? = none,
}

data StoredRecord { entries: List<StoredEntry> }
data StoredViewing { bill: Bill, case_number: Int }
data StoredViewings { cases: List<StoredViewing> }

StoredMark is Json
StoredMiss is Json
StoredEntry is Json
StoredRecord is Json
StoredViewing is Json
StoredViewings is Json

pub fn stored_record(entries: [StoredEntry]) -> Text { json.encode(StoredRecord { entries }) }

pub fn stored_viewings(bill: Bill, numbers: [Int]) -> Text {
  json.encode(StoredViewings { cases: numbers.map(it => StoredViewing { bill, case_number: it }) })
}

pub fn numbers_in_record(tab: BrowserTab) -> List<Int> {
  text = tab.stored(:local, "casebook") else return []
  json.decode<StoredRecord>(text).entries.map(entry => entry.case_number).sorted()
}

pub fn numbers_in_viewings(tab: BrowserTab) -> List<Int> {
  text = tab.stored(:local, "viewings") else return []
  json.decode<StoredViewings>(text).cases.map(it => it.case_number).sorted()
}
