// The record's bars, and its comparison with luck. What gets into it is tested in saving/.
import test_tabs { css, open_tab }
import ../testing/matinee_3 { take_her_word_for_the_box }
import ../testing/matinee_7 { a_muddle, give_one_of_each, one_of_each_record, the_truth }
import ../testing/records {
  StoredEntry, StoredMark, StoredMiss, bars, could_be_luck, getting_to_you, luck_line, no_misses,
  stored_record,
}
import ../testing/steps { give_answers, make_excuses, open_case, play_to }

with test_tabs

test "guesses come last in the first three bars, and stay out of the other two" {
  tab = give_one_of_each(open_case())
  expect bars(tab) == one_of_each_record
  expect tab.texts(css(".legend strong")) == [
    "When she changed a detail",
    "When she told it truly",
    "When she left it out",
    "When you said you saw it",
    "When you said you only heard it",
  ]
  expect tab.count(css(".bar .guess:last-child")) == 2
  expect tab.texts(css(".luck")) == [luck_line("2 times out of 2", "0.7", could_be_luck)]
}

test "a case that's all guesses leaves two bars empty, and isn't taken for an older one" {
  tab = give_answers(open_case(), the_truth, guessed: [1, 2, 3, 4, 5, 6])
  expect bars(tab) == ["2 guesses", "2 guesses", "2 guesses", "None yet", "None yet"]
  expect tab.count(css(".older")) == 0 and tab.texts(css(".luck")) == [no_misses]
}

test "what was seen, heard and missed adds up over cases" {
  give_one_of_each(open_case()).close()
  tab = take_her_word_for_the_box(open_case(:matinee, 3))
  expect bars(tab)[3..] == ["6 right, 1 planted", "1 lapse, 1 planted"]
  expect tab.texts(css(".luck")) == [luck_line("3 times out of 3", "1.2", could_be_luck)]
}

test "she's getting to you after three hits in line-ups of four, unless another miss goes wide" {
  give_one_of_each(open_case()).close()
  tab = play_to(open_case(:matinee, 3), :interview)
  (box, expected) = each(
    ("Blue starry box", luck_line("3 times out of 3", "1.0", getting_to_you)),
    ("Yellow spotted box", luck_line("3 times out of 4", "1.5", could_be_luck)),
  )
  give_answers(tab, ["Fish", "Judy", "The Clown", box, "Judy", "Mr. Punch"])
  expect tab.texts(css(".luck")) == [expected]
}

test "a detail that she never reached is recorded as left out, and is no miss" {
  (replies, expected, luck) = each(
    (0, "None yet / None yet / 1 right, 5 lapses", Text(no_misses)),
    (
      3,
      "1 planted / 1 right, 1 lapse / 3 lapses",
      luck_line("1 time out of 1", "0.3", could_be_luck),
    ),
  )
  tab = make_excuses(open_case(), after_replies: replies)
  give_answers(tab, a_muddle)
  expect bars(tab)[..3].join(" / ") == expected
  expect tab.texts(css(".luck")) == [luck]
}

// A saved record of 1,000 galas, each with three misses in line-ups of four and one in a line-up of
// three. The first `hits` of them landed on her version.
fn thousand_galas(hits: Int) -> Text {
  entries = List.filled_by(1_000, gala => {
    var marks = List<StoredMark>(), misses = List<StoredMiss>()
    for i in 0..4 {
      is_hit = 4 * gala + i < hits
      verdict = if is_hit { "planted" } else { "lapse" }
      marks.push(StoredMark { treatment: "changed", verdict, source: "seen" })
      marks.push(StoredMark { treatment: "repeated", verdict: "correct", source: "heard" })
      marks.push(StoredMark { treatment: "left_out", verdict: "correct", source: "seen" })
      misses.push(StoredMiss { lineup_size: if i == 3 { 3 } else { 4 }, is_her_version: is_hit })
    }

    StoredEntry { bill: :gala, case_number: gala + 1, marks, misses }
  })

  stored_record(entries)
}

test "a record of 1,000 galas tells 1,550 picks of her version from 1,551" {
  set_time_limit(120s)
  (hits, expected) = each(
    (1_550, luck_line("1,550 times out of 4,000", "1,500.0", could_be_luck)),
    (1_551, luck_line("1,551 times out of 4,000", "1,500.0", getting_to_you)),
  )
  tab = open_tab("/")
  tab.store(:local, "casebook", thousand_galas(hits))
  tab.click("Your record")
  expect tab.is_visible("Your record, over 1,000 cases") and tab.texts(css(".luck")) == [expected]
}
