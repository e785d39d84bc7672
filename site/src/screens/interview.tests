import test_tabs { css }
import ../rules/case { Case }
import ../rules/inquiry { Inquiry }
import ../testing/records { bars }
import ../testing/steps { give_answers, give_first_choice, hear_her_out, open_case, play_to }

with test_tabs

test "the constable asks six questions, each with its line-up" {
  tab = play_to(open_case(), :interview)
  expected = [
    ("What was the Doctor carrying, upon arrival?", "Lollipop, Fish, Boot, Frying pan"),
    ("What was Mr. Punch carrying, upon arrival?", "Carrot, Boot, Frying pan, Broom"),
    ("Somebody was walloped on the head. Who did it?", "The Doctor, Mr. Punch, The Ghost, Judy"),
    ("Who crept up on tiptoe and stole the sausages?", "Mr. Punch, The Ghost, Judy, The Doctor"),
    (
      "A suspect dived into a box to hide. Which box?",
      "Yellow spotted box, Blue starry box, Red striped box",
    ),
    ("Who had the sausages when the crocodile struck?", "Mr. Punch, The Doctor, Judy, The Ghost"),
  ]
  for i, (words, lineup) in expected {
    expect tab.is_visible("Question {i + 1} of 6") and tab.is_visible(words)
    expect tab.is_focused(css("h2"))
    expect tab.texts(css(".lineup label")).join(", ") == lineup
    for place, name in tab.texts(css(".lineup label")) {
      expect tab.attribute(css(".lineup label:nth-child({place + 1}) svg"), "data-of") == name
    }

    give_first_choice(tab)
  }
}

test "a source can't be given without an answer, and a double click answers only once" {
  set_time_limit(120s)
  tab = play_to(open_case(), :interview)
  expect tab.is_disabled("I saw it") and tab.is_disabled("I only heard it")

  // The next line-up has a boot too.
  tab.click("Boot")
  tab.double_click("I saw it")
  expect tab.is_visible("Question 2 of 6")
  expect not tab.is_checked("Boot") and tab.is_disabled("I saw it")
}

test "both hints invite a guess, which needs a pick like any answer" {
  tab = play_to(open_case(), :interview)
  expect tab.is_disabled("I’m guessing") and tab.has_text(css(".hint"), "you’re guessing")
  tab.click("Boot")
  expect tab.has_text(css(".hint"), "are you guessing?")
  tab.click("I’m guessing")
  expect tab.is_visible("Question 2 of 6") and tab.is_disabled("I’m guessing")
}

test "a statement that's abandoned isn't carried into the next case" {
  tab = play_to(open_case(), :interview)
  tab.click("Boot")
  tab.click("I only heard it")
  tab.click("Start over")
  tab.click("Evening")
  play_to(tab, :interview)
  expect tab.is_visible("Question 1 of 9")
}

test "the boot that she invents at matinée 2 is offered only for what the Clown balanced" {
  tab = hear_her_out(open_case(:matinee, 2))
  expect tab.has_text(css(".log"), "In comes Mr. Punch, waving a fish about.")
  expect tab.has_text(css(".log"), "the Clown does that balancing act with a boot.")
  play_to(tab, :interview)
  lineup = tab.texts(css(".lineup label"))
  expect lineup[1..] == ["Carrot", "Umbrella", "Fish"] and Set.of(lineup).size == 4
  expect lineup[0] != "Boot"

  place = each(0..4)
  give_answers(tab, [lineup[place], "Lollipop", "Red striped box", "Judy"])
  expect tab.texts(css(".lineup label")) == ["Sausages", "Lollipop", "Umbrella", "Boot"]
  give_answers(tab, ["Boot", "The Clown"])
  verdict = ["Lapse", "Right", "Lapse", "Planted"][place]
  expect tab.texts(css("[role=tab]"))
    == ["1. {verdict}", "2. Right", "3. Right", "4. Right", "5. Planted", "6. Right"]
}

test "the lollipop that she invents twice at matinée 122 is offered, and planted, both times" {
  tab = play_to(open_case(:matinee, 122), :interview)
  interview = [
    ("Boot, Fish, Frying pan, Lollipop", "Lollipop"),
    ("The Doctor, Mr. Punch, Judy, The Clown", "The Doctor"),
    ("Boot, Carrot, Frying pan, Lollipop", "Lollipop"),
    ("Judy, The Doctor, Mr. Punch, The Clown", "The Clown"),
    ("The Doctor, The Clown, Judy, Mr. Punch", "Judy"),
    ("Fez, Chef’s hat, Pirate hat, Crown", "Crown"),
  ]
  for (lineup, answer) in interview {
    expect tab.texts(css(".lineup label")).join(", ") == lineup
    give_answers(tab, [answer])
  }

  expect tab.texts(css("[role=tab]"))
    == ["1. Planted", "2. Right", "3. Planted", "4. Right", "5. Right", "6. Right"]
}

test "the constable asks who stole the sausages at matinée 3" {
  tab = play_to(open_case(:matinee, 3), :interview)
  var thieves = List<Text>()
  for question in Inquiry(Case(:matinee, 3)).questions {
    if tab.is_visible("Who crept up on tiptoe and stole the sausages?") {
      thieves.push(question.truth.title())
    }

    give_answers(tab, [question.truth.title()])
  }

  expect thieves == ["Mr. Punch"]
  expect tab.texts(css(".totals dd")) == ["6", "0", "0", "0"]
  expect bars(tab) == ["2 right", "2 right", "2 right", "6 right", "None yet"]
}

test "guessing works by keyboard, and fits a phone" {
  set_time_limit(120s)
  tab = play_to(open_case(), :interview)
  tab.resize(390, 800)
  for _ in 0..6 {
    for key in ["tab", "space", "tab", "tab", "tab"] { tab.press(key) }
    expect tab.is_focused("I’m guessing")
      and not tab.overflows_horizontally(css("html, .sources button"))
    tab.press("enter")
  }

  expect tab.texts(css(".totals dd")) == ["0", "0", "0", "6"]
  expect not tab.overflows_horizontally(css("html, .totals div"))
}
