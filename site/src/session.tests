// What the browser remembers, when there are several tabs and storage is sometimes full.
import random
import test_tabs { BrowserTab, open_blank_tab }
import ./testing/records {
  StoredEntry, bars, empty_notice, numbers_in_record, numbers_in_viewings, record_notes,
  reload_record, seen_notice, stored_record, stored_viewings, unsaved_notice,
}
import ./testing/steps { hurry_to_report, number_shown, open_case, play_to }

with test_tabs

fn finish_another(tab: BrowserTab) {
  tab.click("Take another case")
  hurry_to_report(tab)
}

fn finish_with_storage_full() -> BrowserTab {
  tab = open_case()
  tab.set_storage_full(true)
  hurry_to_report(tab)
  tab
}

test "a tab whose save failed saves again, beside what another tab has saved meanwhile" {
  set_time_limit(120s)
  first = finish_with_storage_full()
  first_notes = record_notes(first)
  first.set_storage_full(false)
  second = hurry_to_report(open_case(:matinee, 3))
  second.close()
  for cases in 3..=5 {
    finish_another(first)
    expect record_notes(first) == ["Your record, over {cases} cases"]
  }

  expect reload_record(first) == ["Your record, over 5 cases"]
  expect first_notes == ["Your record, over 1 case", unsaved_notice]
}

test "every statement that can't be saved says so, and is saved with the next that can be" {
  set_time_limit(120s)
  tab = finish_with_storage_full()
  expect record_notes(tab) == ["Your record, over 1 case", unsaved_notice]
  finish_another(tab)
  expect record_notes(tab) == ["Your record, over 2 cases", unsaved_notice]
  tab.set_storage_full(false)
  finish_another(tab)
  expect record_notes(tab) == ["Your record, over 3 cases"]
  expect reload_record(tab) == ["Your record, over 3 cases"]
}

test "two tabs that take turns after a failed save keep every answer once" {
  set_time_limit(120s)
  first = finish_with_storage_full()
  first.set_storage_full(false)
  second = hurry_to_report(open_case(:matinee, 3))
  finish_another(first)
  finish_another(second)
  for tab in [first, second] {
    expect reload_record(tab) == ["Your record, over 4 cases"]
    words = bars(tab)[..3].join(" ")
    expect words.words().list().sum(word => word.to_int() else 0) == 24
  }
}

test "a viewing is remembered if there's room, though an earlier one in that tab wasn't" {
  set_time_limit(120s)
  first = open_case()
  first.set_storage_full(true)
  first.click("Raise the curtain")
  first.click("Start over")
  first.set_storage_full(false)
  second = open_case(:matinee, 3)
  second.click("Raise the curtain")
  second.close()

  number = number_shown(first)
  play_to(first, :interview)
  first.click("Start over")
  for seen in [number, 3, 7] {
    first.visit("/?case={seen}&show=matinee")
    hurry_to_report(first)
    expect record_notes(first) == ["Your record", seen_notice, empty_notice]
  }
}

type Side = left | right
data Turn { side: Side, is_full: Bool, ends_in_reload: Bool }

// A turn may play a whole case, which is too slow for the hundreds of runs that a parameter would
// get.
fn draw_turns(seed: Int, count: Size) -> List<Turn> {
  var rng = random.new(seed)
  List.filled_by(count, _ => Turn {
    side: Side.all[rng.below(2)],
    is_full: rng.below(2) == 0,
    ends_in_reload: rng.below(8) == 0,
  })
}

// A plain model of case numbers that the browser keeps, and of those that each tab couldn't save.
data Kept { saved: List<Int> = [], waiting: List<(Side, Int)> = [] }

fn Kept.known_to(self, side: Side) -> List<Int> {
  Set.of(@saved + @waiting.filter(it => it.0 == side).map(it => it.1)).keys().sorted()
}

fn Kept.forget(edit self, side: Side) { @waiting.retain(it => it.0 != side) }

fn Kept.add(edit self, turn: Turn, number: Int) {
  @waiting.push((turn.side, number))
  if turn.is_full { return }
  @saved = @known_to(turn.side)
  @forget(turn.side)
}

test "however two tabs take turns, a statement is saved or says that it wasn't, and none is lost" {
  set_time_limit(120s)
  seed = each(0..8)

  // In half the runs, both tabs begin with the same case.
  tabs = [open_case(), open_case(:matinee, if seed % 2 == 0 { 7 } else { 3 })]
  var viewings = Kept {}, record = Kept {}
  for turn in draw_turns(seed, 8) {
    tab = tabs[Int(turn.side)]
    tab.set_storage_full(turn.is_full)
    number = number_shown(tab)
    hurry_to_report(tab)

    does_count = not viewings.known_to(turn.side).has(number)
    viewings.add(turn, number)
    if does_count { record.add(turn, number) }

    expect numbers_in_record(tab) == record.saved
    expect tab.is_visible(unsaved_notice) == (does_count and turn.is_full)
    cases = record.known_to(turn.side).size
    expect tab.is_visible("Your record, over {cases.with_noun("case", "cases")}")
    if turn.ends_in_reload {
      tab.reload()
      viewings.forget(turn.side)
      record.forget(turn.side)
    } else {
      tab.click("Take another case")
    }
  }
}

test "however two tabs take turns, every viewing is saved that there's room for, and none is lost" {
  set_time_limit(120s)
  tabs = [open_case(), open_case()]
  var viewings = Kept {}
  for turn in draw_turns(each(0..4), 30) {
    tab = tabs[Int(turn.side)]
    tab.set_storage_full(turn.is_full)
    viewings.add(turn, number_shown(tab))
    tab.click("Raise the curtain")
    expect numbers_in_viewings(tab) == viewings.saved
    if turn.ends_in_reload {
      tab.reload()
      viewings.forget(turn.side)
    } else {
      tab.click("Start over")
    }
  }
}

fn record_of(galas: [Int]) -> Text {
  stored_record(galas.map(it => StoredEntry { bill: :gala, case_number: it }))
}

fn browser_that_has_seen(galas: [Int], evenings: [Int]) -> BrowserTab {
  tab = open_blank_tab()
  tab.store(:local, "casebook", record_of(galas))
  tab.store(:local, "viewings", stored_viewings(:evening, evenings))
  tab
}

fn numbers(first: Int, last: Int) -> List<Int> { List.filled_by(last - first + 1, i => first + i) }

test "with 20,000 numbers seen, the page chooses none of them, but a link still opens one" {
  set_time_limit(120s)
  tab = browser_that_has_seen(numbers(1, 1_000), numbers(1_001, 20_000))
  for _ in 0..40 {
    tab.visit("/")
    expect number_shown(tab) > 20_000
  }

  var risen = Set<Int>()
  for _ in 0..40 {
    risen.add(number_shown(tab))
    tab.click("Raise the curtain")
    tab.click("Start over")
    expect number_shown(tab) > 20_000 and not risen.has(number_shown(tab))
  }

  tab.visit("/?case=7&show=gala")
  expect number_shown(tab) == 7 and tab.is_checked("Gala night")
}

// The record has the first ten numbers.
fn browser_with_only(left: [Int]) -> BrowserTab {
  browser_that_has_seen(
    numbers(1, 10),
    numbers(11, last_case_number).filter(it => not left.has(it)),
  )
}

test "however the page comes to choose, it finds the one number that's left" {
  set_time_limit(120s)
  tab = browser_with_only([500, last_case_number])
  tab.visit("/?case=500&show=matinee")
  route = each("no link", "bad link", "reload", "start over", "with storage full", "another case")
  tab.set_storage_full(route == "with storage full")
  if route == "another case" { hurry_to_report(tab) } else { tab.click("Raise the curtain") }
  match route {
    "no link" => tab.visit("/")
    "bad link" => tab.visit("/?case=sausages")
    "reload" => tab.reload()
    "another case" => tab.click("Take another case")
    else => tab.click("Start over")
  }

  expect number_shown(tab) == last_case_number
}

test "a tab that was frozen while others played doesn't offer what they saw" {
  set_time_limit(120s)
  tab = open_case()
  tab.click("Raise the curtain")
  (key, text) = each(
    ("casebook", record_of(numbers(1, last_case_number - 1))),
    ("viewings", stored_viewings(:evening, numbers(1, last_case_number - 1))),
  )
  tab.store(:local, key, text, is_heard: false)
  tab.click("Start over")
  expect number_shown(tab) == last_case_number
}

test "once every number has been seen, the page still offers a case" {
  set_time_limit(120s)
  tab = browser_with_only([])
  tab.visit("/")
  tab.click("Raise the curtain")
  tab.click("Start over")
  expect 1 <= number_shown(tab) <= last_case_number and tab.is_visible("Raise the curtain")
}
