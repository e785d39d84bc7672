import test_tabs { BrowserTab, css, open_tab }
import ../rules/progress { Phase }
import ../testing/matinee_7 {
  a_muddle, give_one_of_each, her_story, muddled_record, one_of_each_record, the_truth, true_record,
}
import ../testing/records {
  StoredEntry, StoredMark, StoredMiss, bars, could_be_luck, empty_notice, getting_to_you, luck_line,
  no_misses, seen_notice, stored_record,
}
import ../testing/steps { give_answers, make_excuses, open_case, play_to, reply_to_her }

with test_tabs

test "the record is kept, and a second try at a case doesn't improve it" {
  first = give_answers(open_case(), a_muddle)
  expect bars(first) == muddled_record
  first.close()
  second = give_answers(open_case(), the_truth)
  expect second.is_visible("Your record, over 1 case")
  expect bars(second) == muddled_record
}

test "a case that another tab finishes meanwhile is added in" {
  set_time_limit(120s)
  tab = play_to(open_case(), :interview)
  marks = ["correct", "planted"].map(verdict => StoredMark { treatment: "changed", verdict })
  tab.store(:local, "casebook", stored_record([StoredEntry { bill: :gala, case_number: 7, marks }]))
  give_answers(tab, a_muddle)
  expect tab.is_visible("Your record, over 2 cases")
  expect bars(tab) == [
    "1 right, 3 planted",
    "1 right, 1 lapse",
    "2 lapses",
    "1 right, 3 lapses, 2 planted",
    "None yet",
  ]
  expect tab.attribute(css(".bars > div:first-of-type .planted"), "style") == "flex-grow: 3;"
}

test "the report still comes if the record is damaged, or can't be saved" {
  tab = play_to(open_case(), :interview)
  if each(true, false) {
    tab.store(:local, "casebook", "sausages")
  } else {
    tab.set_storage_full(true)
  }

  give_answers(tab, a_muddle)
  expect tab.texts(css(".totals dd")) == ["1", "3", "2", "0"]
  expect bars(tab) == muddled_record
}

test "a statement doesn't count if the witness started over and opened the link again" {
  tab = play_to(open_case(), :show)
  tab.click("Start over")
  tab.visit("/?case=7&show=matinee")
  give_answers(tab, the_truth)
  expect tab.texts(css(".totals dd")) == ["6", "0", "0", "0"] and tab.count(css("[role=tab]")) == 6
  expect bars(tab) == [] and tab.count(css(".bar")) == 0
  expect tab.is_visible(seen_notice) and tab.is_visible(empty_notice)
  expect tab.texts(css(".bars > *")) == ["Your record", seen_notice, empty_notice]
}

test "neither a playbill nor another show with the same number uses a case up" {
  open_case().close()
  play_to(open_case(:evening), :show).close()
  tab = give_answers(open_case(), the_truth)
  expect tab.is_visible("Your record, over 1 case")
  expect bars(tab) == true_record
  expect not tab.is_visible(seen_notice) and not tab.is_visible(empty_notice)
}

test "of two tabs, the one that raised the curtain first counts, though it finishes last" {
  (first, second) = (open_case(), open_case())
  play_to(first, :show)
  give_answers(second, the_truth)
  expect second.is_visible(seen_notice) and second.is_visible(empty_notice)

  give_answers(first, a_muddle)
  expect first.is_visible("Your record, over 1 case") and not first.is_visible(seen_notice)
  expect bars(first) == muddled_record
  expect bars(second) == muddled_record and second.is_visible(seen_notice)
}

// What the page saved for `a_muddle`, before it kept track of viewings.
const old_record = `{"entries":[{"bill":"matinee","case_number":7,"marks":[`
  + `{"treatment":"left_out","verdict":"lapse"},{"treatment":"repeated","verdict":"lapse"},`
  + `{"treatment":"repeated","verdict":"correct"},{"treatment":"changed","verdict":"planted"},`
  + `{"treatment":"left_out","verdict":"lapse"},{"treatment":"changed","verdict":"planted"}]}]}`

const old_bars: List<Text> = ["2 planted", "1 right, 1 lapse", "2 lapses", "None yet", "None yet"]
const one_older = "1 older case is only in the first three bars."

test "an old record still opens, and its cases count as seen" {
  open_tab("/").store(:local, "casebook", old_record)
  tab = give_answers(open_case(), the_truth)
  expect bars(tab) == old_bars and tab.is_visible(seen_notice)
  expect tab.is_visible(one_older) and tab.texts(css(".luck")) == [no_misses]
}

test "a statement counts exactly when no earlier visit raised the curtain, however that one ended" {
  set_time_limit(120s)

  // A playbill that's been open all along was loaded before there was anything to remember.
  waiting: BrowserTab? = if each(false, true) { open_case() } else { none }
  phase = each(Phase.all)
  earlier = open_case()
  if phase == :report { give_answers(earlier, a_muddle) } else { play_to(earlier, phase) }
  match each("start over", "reload", "close", "stay") {
    "start over" => earlier.click(if phase == :playbill { "Evening" } else { "Start over" })
    "reload" => earlier.reload()
    "close" => earlier.close()
    else => earlier.hide()
  }

  tab = waiting else open_case()
  record = tab.stored(:local, "casebook")
  give_answers(tab, the_truth)
  expected: List<Text> = match phase {
    :playbill => true_record
    :report => muddled_record
    else => []
  }

  expect bars(tab) == expected
  expect (tab.stored(:local, "casebook") == record) == (phase != :playbill)
  expect tab.is_visible(seen_notice) == (phase != :playbill)
  expect tab.is_visible(empty_notice) == expected.is_empty()
}

test "the show and the report still come if storage is damaged or full before the curtain rises" {
  tab = open_case()
  trouble = each("casebook", "viewings", "full")
  if trouble == "full" {
    tab.set_storage_full(true)
  } else {
    tab.store(:local, trouble, "sausages")
  }

  tab.click("Raise the curtain")
  expect not tab.has_text(css("body"), "couldn't be saved")
  give_answers(tab, a_muddle)
  expect tab.texts(css(".totals dd")) == ["1", "3", "2", "0"]
  expect bars(tab) == muddled_record and not tab.is_visible(seen_notice)
  expect tab.has_text(css(".record"), "couldn’t be saved") == (trouble == "full")
  expect not tab.is_visible("Dismiss")
}

test "a second viewing is still known for one if the record is damaged, or storage has filled up" {
  play_to(open_case(), :show).close()
  tab = open_case()
  if each(true, false) {
    tab.store(:local, "casebook", "sausages")
  } else {
    tab.set_storage_full(true)
  }

  give_answers(tab, the_truth)
  expect tab.is_visible(seen_notice) and tab.is_visible(empty_notice)
}

test "the report says so if an older page, in another tab, has recorded the same case meanwhile" {
  tab = play_to(open_case(), :interview)
  tab.store(:local, "casebook", old_record)
  give_answers(tab, the_truth)
  expect bars(tab) == old_bars and tab.is_visible(seen_notice)
}

test "guesses come last in the first three bars, and stay out of the other two" {
  tab = give_one_of_each(open_case())
  expect bars(tab) == one_of_each_record
  expect tab.texts(css(".legend strong")) == [
    "When she changed a detail",
    "When she told it truly",
    "When she left it out",
    "When you said you saw it",
    "When you said you only heard it",
  ]
  expect tab.count(css(".bar .guess:last-child")) == 2
  expect tab.texts(css(".luck")) == [luck_line("2 times out of 2", "0.7", could_be_luck)]
}

test "a case that's all guesses leaves two bars empty, and isn't taken for an older one" {
  tab = give_answers(open_case(), the_truth, guessed: [1, 2, 3, 4, 5, 6])
  expect bars(tab) == ["2 guesses", "2 guesses", "2 guesses", "None yet", "None yet"]
  expect tab.count(css(".older")) == 0 and tab.texts(css(".luck")) == [no_misses]
}

// At matinée 3 she changes the second detail to Judy, and the fourth to the striped box.
fn take_her_word_for_the_box(tab: BrowserTab) {
  choices = ["Fish", "Mr. Punch", "The Clown", "Red striped box", "Judy", "Mr. Punch"]
  give_answers(tab, choices, heard: [4])
}

test "what was seen, heard and missed adds up over cases" {
  give_one_of_each(open_case()).close()
  tab = play_to(open_case(:matinee, 3), :interview)
  take_her_word_for_the_box(tab)
  expect bars(tab)[3..] == ["6 right, 1 planted", "1 lapse, 1 planted"]
  expect tab.texts(css(".luck")) == [luck_line("3 times out of 3", "1.2", could_be_luck)]
}

test "an older case keeps its counts beside a new one, in the first three bars only" {
  open_tab("/").store(:local, "casebook", old_record)
  tab = play_to(open_case(:matinee, 3), :interview)
  take_her_word_for_the_box(tab)
  expect tab.is_visible("Your record, over 2 cases") and tab.texts(css(".older")) == [one_older]
  expect bars(tab)
    == ["1 right, 3 planted", "3 right, 1 lapse", "2 right, 2 lapses", "5 right", "1 planted"]
  expect tab.texts(css(".luck")) == [luck_line("1 time out of 1", "0.5", could_be_luck)]

  in_report = tab.texts(css(".record"))
  tab.reload()
  tab.click("Your record")
  expect tab.texts(css(".record")) == in_report
}

test "two older cases are spoken of in the plural" {
  tab = give_answers(open_case(), the_truth)
  marks: List<StoredMark> = [StoredMark { treatment: "changed", verdict: "lapse" }]
  entries = [1, 2].map(case_number => StoredEntry { bill: :gala, case_number, marks })
  tab.store(:local, "casebook", stored_record(entries))
  expect tab.texts(css(".older")) == ["2 older cases are only in the first three bars."]
}

test "she's getting to you after three hits in line-ups of four, unless another miss goes wide" {
  give_one_of_each(open_case()).close()
  tab = play_to(open_case(:matinee, 3), :interview)
  (box, expected) = each(
    ("Blue starry box", luck_line("3 times out of 3", "1.0", getting_to_you)),
    ("Yellow spotted box", luck_line("3 times out of 4", "1.5", could_be_luck)),
  )
  give_answers(tab, ["Fish", "Judy", "The Clown", box, "Judy", "Mr. Punch"])
  expect tab.texts(css(".luck")) == [expected]
}

test "the playbill opens the record once a case has counted, and that uses nothing up" {
  set_time_limit(120s)
  expect not open_case().is_visible("Your record")
  give_one_of_each(open_case()).close()
  tab = give_answers(open_case(), her_story, guessed: [4, 6])
  expect tab.is_visible("Right about all you swore to.") and tab.is_visible(seen_notice)
  expect tab.texts(css(".totals dd")) == ["4", "0", "0", "2"]

  tab.visit("/?case=3&show=matinee")
  tab.click("Your record")
  expect bars(tab) == one_of_each_record and not tab.is_visible(seen_notice)
  expect tab.texts(css(".luck")) == [luck_line("2 times out of 2", "0.7", could_be_luck)]
  tab.click("Close")
  expect tab.count(css(".record")) == 0 and tab.is_visible("Case no. 3")

  take_her_word_for_the_box(tab)
  expect bars(tab)[3..] == ["6 right, 1 planted", "1 lapse, 1 planted"]
  expect tab.texts(css(".luck")) == [luck_line("3 times out of 3", "1.2", could_be_luck)]
}

test "the playbill's record forgets a second viewing, and keeps the show that was chosen" {
  give_answers(open_case(), a_muddle).close()
  tab = give_answers(open_case(), the_truth)
  tab.click("Take another case")
  tab.click("Gala night")
  case_number = tab.texts(css(".case-number"))
  tab.click("Your record")
  expect bars(tab) == muddled_record and not tab.is_visible(seen_notice)
  tab.click("Close")
  expect tab.is_checked("Gala night") and tab.texts(css(".case-number")) == case_number
}

test "guessing and the playbill's record work by keyboard, and fit a phone" {
  set_time_limit(120s)
  tab = play_to(open_case(), :interview)
  tab.resize(390, 800)
  for _ in 0..6 {
    for key in ["tab", "space", "tab", "tab", "tab"] { tab.press(key) }
    expect tab.is_focused("I’m guessing")
      and not tab.overflows_horizontally(css("html, .sources button"))
    tab.press("enter")
  }

  expect tab.texts(css(".totals dd")) == ["0", "0", "0", "6"]
  expect not tab.overflows_horizontally(css("html, .totals div"))
  tab.reload()
  tab.press("tab")
  for closing_key in ["escape", "enter"] {
    tab.press("enter")
    box = tab.bounding_box(css("dialog"))
    expect box.x >= 0.0 and box.x + box.width <= 390.0
    expect tab.is_focused("Close") and not tab.overflows_horizontally(css("dialog"))
    tab.press(closing_key)
    expect tab.count(css("dialog")) == 0 and tab.is_focused("Your record")
  }
}

test "a statement counts after excuses, and its link still gives her whole story" {
  set_time_limit(120s)
  tab = make_excuses(open_case(), after_replies: 5)
  give_answers(tab, a_muddle)
  expect tab.texts(css(".totals dd")) == ["1", "3", "2", "0"]
  expect bars(tab) == muddled_record
  tab.click("Try this case on a friend")
  expect (tab.copied() else "").ends_with("?case=7&show=matinee")

  tab.visit("/?case=7&show=matinee")
  for _ in 0..6 { reply_to_her(tab) }
  tab.click("Face the constable")
  give_answers(tab, the_truth)
  expect tab.texts(css(".totals dd")) == ["6", "0", "0", "0"] and tab.is_visible(seen_notice)
  expect bars(tab) == muddled_record
}

test "a detail that she never reached is recorded as left out, and is no miss" {
  (replies, expected, luck) = each(
    (0, "None yet / None yet / 1 right, 5 lapses", Text(no_misses)),
    (
      3,
      "1 planted / 1 right, 1 lapse / 3 lapses",
      luck_line("1 time out of 1", "0.3", could_be_luck),
    ),
  )
  tab = make_excuses(open_case(), after_replies: replies)
  give_answers(tab, a_muddle)
  expect bars(tab)[..3].join(" / ") == expected
  expect tab.texts(css(".luck")) == [luck]
}

test "excuses don't make a second viewing count" {
  play_to(open_case(), :show).close()
  tab = make_excuses(open_case())
  give_answers(tab, the_truth)
  expect tab.is_visible(seen_notice) and tab.is_visible(empty_notice)
}

// A saved record of 1,000 galas, each with three misses in line-ups of four and one in a line-up of
// three. The first `hits` of them landed on her version.
fn thousand_galas(hits: Int) -> Text {
  entries = List.filled_by(1_000, gala => {
    var marks = List<StoredMark>(), misses = List<StoredMiss>()
    for i in 0..4 {
      is_hit = 4 * gala + i < hits
      verdict = if is_hit { "planted" } else { "lapse" }
      marks.push(StoredMark { treatment: "changed", verdict, source: "seen" })
      marks.push(StoredMark { treatment: "repeated", verdict: "correct", source: "heard" })
      marks.push(StoredMark { treatment: "left_out", verdict: "correct", source: "seen" })
      misses.push(StoredMiss { lineup_size: if i == 3 { 3 } else { 4 }, is_her_version: is_hit })
    }

    StoredEntry { bill: :gala, case_number: gala + 1, marks, misses }
  })

  stored_record(entries)
}

test "a record of 1,000 galas tells 1,550 picks of her version from 1,551" {
  set_time_limit(120s)
  (hits, expected) = each(
    (1_550, luck_line("1,550 times out of 4,000", "1,500.0", could_be_luck)),
    (1_551, luck_line("1,551 times out of 4,000", "1,500.0", getting_to_you)),
  )
  tab = open_tab("/")
  tab.store(:local, "casebook", thousand_galas(hits))
  tab.click("Your record")
  expect tab.is_visible("Your record, over 1,000 cases") and tab.texts(css(".luck")) == [expected]
}
