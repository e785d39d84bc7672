import test_tabs { css, wait }
import ../testing/matinee_7 { a_muddle, give_one_of_each, her_story, the_truth }
import ../testing/steps { give_answers, make_excuses, open_case }

with test_tabs

test "lapses and planted memories are counted apart" {
  tab = give_answers(open_case(), a_muddle, heard: [6])
  expect tab.texts(css(".totals div"))
    == ["Right 1", "Ordinary lapses 3", "Planted memories 2", "Guesses 0"]
  expect tab.texts(css("[role=tab]"))
    == ["1. Lapse", "2. Lapse", "3. Right", "4. Planted", "5. Lapse", "6. Planted"]
  expect tab.is_visible("You remember seeing 1 invented detail.")
  expect tab.is_visible("Mrs. Prattle changed 2 details, and 2 of them got into your statement.")
}

test "a witness who tells the truth is perfect" {
  tab = give_answers(open_case(), the_truth)
  expect tab.texts(css(".totals dd")) == ["6", "0", "0", "0"]
    and tab.is_visible("A perfect witness.")
  expect tab.is_visible("Mrs. Prattle changed 2 details, and none of them got into your statement.")
}

test "her false details aren't planted when they're given for other moments" {
  tab = give_answers(open_case(), [
    "Fish", "Broom", "The Ghost", "The Ghost", "Blue starry box", "The Doctor",
  ])
  expect tab.texts(css(".totals dd")) == ["3", "3", "0", "0"]
  expect tab.is_visible("Your mistakes were all your own.")
}

test "a false detail that's known to be hearsay is planted, but isn't called seen" {
  tab = give_answers(
    open_case(),
    ["Fish", "Broom", "The Doctor", "Judy", "Blue starry box", "The Ghost"],
    heard: [6],
  )
  expect tab.is_visible("You passed on 1 piece of false gossip.")
  expect tab.is_visible("Mrs. Prattle changed 2 details, and 1 of them got into your statement.")
  expect tab.texts(css(".remembered p")) == ["“It was the Ghost. I only heard it.”"]
  expect tab.has_text(css(".ruling"), "you knew it was hearsay")
}

test "every answer is set beside the truth and the gossip" {
  tab = give_answers(open_case(), a_muddle)
  expected = [
    ("1. Lapse", "a fish / a boot"),
    ("2. Lapse", "a broom / a carrot / a broom"),
    ("3. Right", "The Doctor / the Doctor / the Doctor"),
    ("4. Planted", "Judy / the Doctor / the Doctor"),
    ("5. Lapse", "the blue starry box / the red striped box"),
    ("6. Planted", "Judy / the Ghost / the Ghost"),
  ]
  for (answer, marks) in expected {
    tab.click(answer)
    expect tab.texts(css(".comparison mark")).join(" / ") == marks
    expect tab.count(css(".invented")) == (if answer.ends_with("Planted") { 1 } else { 0 })
  }
}

test "the replay opens on a planted memory, and acts out both versions" {
  tab = give_answers(open_case(), a_muddle)
  wait(3s)
  expect tab.texts(css(".real p")) == ["Judy crept up and stole the sausages from the Ghost."]
  expect tab.texts(css(".comparison .shout")) == ["YOINK!", "YOINK!"]
    and tab.count(css(".ring")) == 2
  thief = tab.attribute(css(".real .busy [data-puppet=judy]"), "transform")
  expect tab.attribute(css(".remembered .busy [data-puppet=doctor]"), "transform") == thief

  tab.click("5. Lapse")
  wait(1s)
  tab.click("Play it again")
  expect tab.count(css(".ring")) == 0
  wait(3s)
  expect tab.attribute(css(".real .open"), "data-crate") == "starry"
  expect tab.attribute(css(".remembered .open"), "data-crate") == "striped"
}

test "a right answer is explained by its source, and by what the bystander did" {
  tab = give_answers(open_case(), the_truth, heard: [3, 5, 6])
  rulings = [
    "Right, and all your own work.",
    "Right, and this time so was she.",
    "Right. You did hear it, and it was there on the stage as well.",
    "Right. She told you otherwise, and you trusted your own eyes.",
    "Right, though you put it down to hearsay. She skipped this moment.",
    "Right, though you put it down to hearsay. She told it differently.",
  ]
  for i, ruling in rulings {
    tab.click("{i + 1}. Right")
    expect tab.texts(css(".ruling")) == [ruling]
  }
}

test "a lapse about a moment that she left out isn't compared with her version of it" {
  tab = give_answers(open_case(), a_muddle)
  tab.click("1. Lapse")
  expect tab.texts(css(".hearsay p")) == ["Nothing. She left this moment out."]
  expect not tab.has_text(css(".ruling"), "her version")
  tab.click("2. Lapse")
  expect tab.has_text(css(".ruling"), "her version")
}

test "a guess is never right, a lapse or planted, wherever it lands" {
  tab = give_one_of_each(open_case())
  expect tab.texts(css(".totals dd")) == ["1", "1", "1", "3"]
  expect tab.texts(css("hgroup > *")) == [
    "You remember seeing 1 invented detail.",
    "Mrs. Prattle changed 2 details, and 1 of them got into your statement. 1 guess landed on her version.",
  ]
  expect tab.texts(css("[role=tab]"))
    == ["1. Guess", "2. Right", "3. Lapse", "4. Guess", "5. Guess", "6. Planted"]
  expect tab.texts(css("[aria-selected=true]")) == ["6. Planted"]
  guesses = [
    ("1. Guess", "a fish", "A lucky guess."),
    ("4. Guess", "the Doctor", "A guess, and it landed on her version."),
    ("5. Guess", "the red striped box", "A guess, and wide of the mark."),
  ]
  for (label, pick, ruling) in guesses {
    tab.click(label)
    expect tab.texts(css(".remembered p, .ruling")) == ["“It was {pick}. I’m guessing.”", ruling]
  }

  wait(3s)
  expect tab.attribute(css(".real .open"), "data-crate") == "starry"
  expect tab.attribute(css(".remembered .open"), "data-crate") == "striped"
}

test "a witness who only guesses gets no credit for being lucky" {
  tab = give_answers(open_case(), the_truth, guessed: [1, 2, 3, 4, 5, 6])
  expect tab.texts(css(".totals dd")) == ["0", "0", "0", "6"]
  expect tab.texts(css("hgroup > *")) == [
    "You wouldn’t swear to a thing.",
    "Mrs. Prattle changed 2 details, and none of them got into your statement.",
  ]
  for number in 1..=6 {
    tab.click("{number}. Guess")
    expect tab.texts(css(".ruling")) == ["A lucky guess."]
  }
}

test "guesses that land on her version are mentioned, but don't spoil what was sworn to" {
  tab = give_answers(open_case(), her_story, guessed: [4, 6])
  expect tab.texts(css(".totals dd")) == ["4", "0", "0", "2"]
  expect tab.texts(css("hgroup > *")) == [
    "Right about all you swore to.",
    "Mrs. Prattle changed 2 details, and none of them got into your statement. 2 guesses landed on her version.",
  ]
  expect tab.texts(css("[aria-selected=true]")) == ["1. Right"]
}

test "one lapse, or one piece of false gossip, takes the headline from five guesses" {
  lapsed = give_answers(open_case(), a_muddle, guessed: [2, 3, 4, 5, 6])
  expect lapsed.texts(css("h1")) == ["Your mistakes were all your own."]
  misled = give_answers(open_case(), a_muddle, heard: [6], guessed: [1, 2, 3, 4, 5])
  expect misled.texts(css("h1")) == ["You passed on 1 piece of false gossip."]
}

test "what she said before the witness made their excuses is still planted" {
  tab = make_excuses(open_case(:matinee, 3), after_replies: 3)
  choices = ["Fish", "Judy", "The Clown", "Red striped box", "Judy", "Mr. Punch"]
  give_answers(tab, choices, heard: [4])
  expect tab.texts(css(".totals dd")) == ["4", "0", "2", "0"]
  expect tab.texts(css("h1")) == ["You remember seeing 1 invented detail."]
  expect tab.is_visible("Your record, over 1 case")
}

// She lies about the theft after three replies, and about the crocodile after five.
test "a lie that she never told isn't planted, or counted among her changes" {
  (replies, choices, totals, summary) = each(
    (0, her_story, "4 2 0 0", "You got away before Mrs. Prattle changed any details."),
    (2, her_story, "4 2 0 0", "You got away before Mrs. Prattle changed any details."),
    (3, her_story, "4 1 1 0", "Mrs. Prattle changed 1 detail, and it got into your statement."),
    (
      4,
      the_truth,
      "6 0 0 0",
      "Mrs. Prattle changed 1 detail, and it didn’t get into your statement.",
    ),
  )
  tab = make_excuses(open_case(), after_replies: replies)
  give_answers(tab, choices)
  expect tab.texts(css(".totals dd")).join(" ") == totals
  expect tab.texts(css("hgroup p")) == [summary]
}

test "a guess can't land on a version that she never told" {
  tab = make_excuses(open_case(), after_replies: 3)
  give_answers(tab, her_story, guessed: [4, 6])
  expect tab.has_text(css("hgroup p"), ". 1 guess landed on her version.")
  tab.click("6. Guess")
  expect tab.texts(css(".ruling")) == ["A guess, and wide of the mark."]
}

const unreached = "Nothing. You made your excuses before she got this far."

test "the replay quotes only what she said, and tells what she skipped from what she never reached" {
  tab = make_excuses(open_case(), after_replies: 1)
  give_answers(tab, a_muddle, heard: [3, 6])
  expected = [
    (
      "1. Lapse",
      "Nothing. She left this moment out.",
      "An ordinary lapse. That isn’t what happened, and she skipped this moment.",
    ),
    (
      "2. Lapse",
      "In comes Mr. Punch, waving a broom about.",
      "An ordinary lapse. That isn’t what happened, and it isn’t her version either.",
    ),
    (
      "3. Right",
      unreached,
      "Right, though you put it down to hearsay. She never got to this moment.",
    ),
    (
      "4. Lapse",
      unreached,
      "An ordinary lapse. That isn’t what happened, and she never got to this moment.",
    ),
    (
      "6. Lapse",
      unreached,
      "An ordinary lapse. You put it down to hearsay, but she never got to this moment.",
    ),
  ]
  for (label, hearsay, ruling) in expected {
    tab.click(label)
    expect tab.texts(css(".hearsay p, .ruling")) == [hearsay, ruling]
    expect tab.count(css(".invented")) == 0
  }
}

// At matinée 122 she's done after five replies, and leaves out the crocodile, who comes last.
test "an ending that she left out isn't put down to excuses that came after her last remark" {
  tab = make_excuses(open_case(:matinee, 122), after_replies: 5)
  give_answers(tab, ["Boot", "The Doctor", "Frying pan", "The Clown", "Judy", "Crown"])
  tab.click("6. Right")
  expect tab.texts(css(".hearsay p")) == ["Nothing. She left this moment out."]
}

test "a lapse that's put down to hearsay says whether she had a version of that moment" {
  choices = ["Boot", "Carrot", "The Doctor", "The Doctor", "Blue starry box", "Mr. Punch"]
  tab = give_answers(open_case(), choices, heard: [1, 2, 6])
  expect tab.texts(css(".totals dd")) == ["2", "3", "1", "0"]
  not_hers = "An ordinary lapse. You put it down to hearsay, but that isn’t her version."
  rulings = [
    ("1. Lapse", "An ordinary lapse. You put it down to hearsay, but she skipped this moment."),
    ("2. Lapse", not_hers),
    (
      "4. Planted",
      "A planted memory. She made that up, and you say you saw it with your own eyes.",
    ),
    ("6. Lapse", not_hers),
  ]
  for (label, ruling) in rulings {
    tab.click(label)
    expect tab.texts(css(".ruling")) == [ruling]
  }
}

test "after excuses at her greeting, she's quoted under no answer, and has no part in a ruling" {
  choices = ["Fish", "Broom", "Judy", "Judy", "Blue starry box", "Judy"]
  tab = give_answers(make_excuses(open_case()), choices, guessed: [2, 3])
  expect tab.texts(css("hgroup > *"))
    == ["Right about all you swore to.", "You got away before Mrs. Prattle changed any details."]
  expect tab.texts(css(".totals dd")) == ["4", "0", "0", "2"]
  for i, label in tab.texts(css("[role=tab]")) {
    tab.click(label)
    ruling = match i + 1 {
      2 => "A lucky guess."
      3 => "A guess, and wide of the mark."
      else => "Right, and all your own work."
    }

    expect tab.texts(css(".hearsay p, .ruling")) == [unreached, ruling]
  }
}
