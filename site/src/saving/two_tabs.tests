// Tabs share the record and the viewings, and neither loses the other's, even after a failed save.
import random
import test_tabs { css }
import ../testing/matinee_7 { a_muddle, the_truth }
import ../testing/records {
  StoredEntry, StoredMark, bars, empty_notice, numbers_in_record, numbers_in_viewings, record_notes,
  reload_record, seen_notice, stored_record, unsaved_notice,
}
import ../testing/steps {
  finish_another, finish_with_storage_full, give_answers, give_first_choice, hurry_to_report,
  make_excuses, number_shown, open_case, play_to,
}

with test_tabs

test "a case that another tab finishes meanwhile is added in" {
  set_time_limit(120s)
  tab = play_to(open_case(), :interview)
  marks = ["correct", "planted"].map(verdict => StoredMark { treatment: "changed", verdict })
  tab.store(:local, "casebook", stored_record([StoredEntry { bill: :gala, case_number: 7, marks }]))
  give_answers(tab, a_muddle)
  expect tab.is_visible("Your record, over 2 cases")
  expect bars(tab) == [
    "1 right, 3 planted",
    "1 right, 1 lapse",
    "2 lapses",
    "1 right, 3 lapses, 2 planted",
    "None yet",
  ]
  expect tab.attribute(css(".bars > div:first-of-type .planted"), "style") == "flex-grow: 3;"
}

test "a tab whose save failed saves again, beside what another tab has saved meanwhile" {
  set_time_limit(120s)
  first = finish_with_storage_full(open_case())
  first_notes = record_notes(first)
  first.set_storage_full(false)
  second = hurry_to_report(open_case(:matinee, 3))
  second.close()
  for cases in 3..=5 {
    finish_another(first)
    expect record_notes(first) == ["Your record, over {cases} cases"]
  }

  expect reload_record(first) == ["Your record, over 5 cases"]
  expect first_notes == ["Your record, over 1 case", unsaved_notice]
}

test "two tabs that take turns after a failed save keep every answer once" {
  set_time_limit(120s)
  first = finish_with_storage_full(open_case())
  first.set_storage_full(false)
  second = hurry_to_report(open_case(:matinee, 3))
  finish_another(first)
  finish_another(second)
  for tab in [first, second] {
    expect reload_record(tab) == ["Your record, over 4 cases"]
    words = bars(tab)[..3].join(" ")
    expect words.words().list().sum(word => word.to_int() else 0) == 24
  }
}

test "a viewing is remembered if there's room, though an earlier one in that tab wasn't" {
  set_time_limit(120s)
  first = open_case()
  first.set_storage_full(true)
  play_to(first, :show)
  first.click("Start over")
  first.set_storage_full(false)
  second = open_case(:matinee, 3)
  play_to(second, :show)
  second.close()

  number = number_shown(first)
  make_excuses(first)
  first.click("Start over")
  for seen in [number, 3, 7] {
    first.visit("/?case={seen}&show=matinee")
    hurry_to_report(first)
    expect record_notes(first) == ["Your record", seen_notice, empty_notice]
  }
}

test "a case that's waiting gives way to the same case, if another tab has saved that meanwhile" {
  set_time_limit(120s)
  first = open_case()
  first.set_storage_full(true)
  give_answers(make_excuses(first), the_truth)
  first.set_storage_full(false)
  give_answers(open_case(), a_muddle)

  first.click("Take another case")
  make_excuses(first)
  for _ in 0..6 { give_first_choice(first, saying: "I’m guessing") }
  expect reload_record(first) == ["Your record, over 2 cases"]
  expect numbers_in_record(first).count(number => number == 7) == 1
  expect bars(first) == [
    "2 planted",
    "1 right, 1 lapse",
    "2 lapses, 6 guesses",
    "1 right, 3 lapses, 2 planted",
    "None yet",
  ]
}

type Side = left | right
data Turn { side: Side, is_full: Bool, ends_in_reload: Bool }

// A turn may play a whole case, which is too slow for the hundreds of runs that a parameter would
// get.
fn draw_turns(seed: Int, count: Size) -> List<Turn> {
  var rng = random.new(seed)
  List.filled_by(count, _ => Turn {
    side: Side.all[rng.below(2)],
    is_full: rng.below(2) == 0,
    ends_in_reload: rng.below(8) == 0,
  })
}

// A plain model of case numbers that the browser keeps, and of those that each tab couldn't save.
data Kept { saved: List<Int> = [], waiting: List<(Side, Int)> = [] }

fn Kept.known_to(self, side: Side) -> List<Int> {
  Set.of(@saved + @waiting.filter(it => it.0 == side).map(it => it.1)).keys().sorted()
}

fn Kept.forget(edit self, side: Side) { @waiting.retain(it => it.0 != side) }

fn Kept.add(edit self, turn: Turn, number: Int) {
  @waiting.push((turn.side, number))
  if turn.is_full { return }
  @saved = @known_to(turn.side)
  @forget(turn.side)
}

test "however two tabs take turns, a statement is saved or says that it wasn't, and none is lost" {
  set_time_limit(120s)
  seed = each(0..8)

  // In half the runs, both tabs begin with the same case.
  tabs = [open_case(), open_case(:matinee, if seed % 2 == 0 { 7 } else { 3 })]
  var viewings = Kept {}, record = Kept {}
  for turn in draw_turns(seed, 8) {
    tab = tabs[Int(turn.side)]
    tab.set_storage_full(turn.is_full)
    number = number_shown(tab)
    hurry_to_report(tab)

    does_count = not viewings.known_to(turn.side).has(number)
    viewings.add(turn, number)
    if does_count { record.add(turn, number) }

    expect numbers_in_record(tab) == record.saved
    expect tab.is_visible(unsaved_notice) == (does_count and turn.is_full)
    cases = record.known_to(turn.side).size
    expect tab.is_visible("Your record, over {cases.with_noun("case", "cases")}")
    if turn.ends_in_reload {
      tab.reload()
      viewings.forget(turn.side)
      record.forget(turn.side)
    } else {
      tab.click("Take another case")
    }
  }
}

test "however two tabs take turns, every viewing is saved that there's room for, and none is lost" {
  set_time_limit(120s)
  tabs = [open_case(), open_case()]
  var viewings = Kept {}
  for turn in draw_turns(each(0..4), 30) {
    tab = tabs[Int(turn.side)]
    tab.set_storage_full(turn.is_full)
    viewings.add(turn, number_shown(tab))
    play_to(tab, :show)
    expect numbers_in_viewings(tab) == viewings.saved
    if turn.ends_in_reload {
      tab.reload()
      viewings.forget(turn.side)
    } else {
      tab.click("Start over")
    }
  }
}
