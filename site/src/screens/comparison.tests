import test_tabs { BrowserTab, css, wait }
import ../motion/pose { Pose }
import ../rules/bill { Bill }
import ../rules/event { Event, Role, all_events }
import ../rules/case { Case }
import ../rules/inquiry { Inquiry }
import ../rules/question { prompt }
import ../rules/retelling { Remark }
import ../rules/troupe { Prop, Puppet }
import ../testing/steps { give_answers, open_case, play_to }

with test_tabs

// Answers a case truly, and watches the replay of one answer to its end.
fn watch_replay(bill: Bill, case_number: Int, question: Int) -> BrowserTab {
  tab = give_answers(
    open_case(bill, case_number),
    Inquiry(Case(bill, case_number)).questions.map(it => it.truth.title()),
  )
  tab.click("{question + 1}. Right")
  wait(10s)
  expect tab.count(css(".ring")) == 2
  tab
}

// The numbers in an attribute of something that's drawn in the real moment.
fn numbers_in(tab: BrowserTab, selector: Str, attribute: Str) -> List<F64> {
  value = tab.attribute(css(".real {selector}"), attribute) else panic("it has no such attribute")
  spaced = value.replace("(", " ").replace(")", " ")
  spaced.words().list().filter_map(word => word.to_float())
}

fn is_drawn_holding(tab: BrowserTab, puppet: Puppet, prop: Prop) -> Bool {
  body = "[data-puppet={puppet.name}]"
  hand = "{body} > circle:first-of-type"
  [x, y, width, size, lean] = numbers_in(tab, body, "transform") else panic("that isn't a pose")
  grip = Pose { x, y, facing: width / size, size, lean }.locate(
    numbers_in(tab, hand, "cx")[0],
    numbers_in(tab, hand, "cy")[0],
  )
  at = numbers_in(tab, "[data-prop={prop.name}]", "transform")
  (at[0] - grip.x).abs() + (at[1] - grip.y).abs() < 1.0
}

test "the replay of who caught the carrot shows the catch" {
  tab = watch_replay(:matinee, 10, question: 0)
  expect tab.texts(css(".comparison h3"))
    == ["An object was thrown across the stage. Who caught it?"]
  expect is_drawn_holding(tab, :ghost, :carrot)
}

// If whoever plays this role gets a prop in the event, returns the two of them.
fn receipt(event: Event, role: Role) -> (Puppet, Prop)? {
  move = try event.transfer()
  :hand(receiver) = move.to else return none
  if event.detail(role) == :puppet(receiver) { (receiver, move.prop) } else { none }
}

test "the replay of any question about who got a prop ends with the prop in their hand" {
  set_time_limit(120s)
  var unwatched = Set<Text>()
  for event in all_events() {
    for role in Role.all.filter(role => receipt(event, role) is not none) {
      if prompt(event, role) is some(words) { unwatched.add(words) }
    }
  }

  expect unwatched.size == 5
  for case_number in 1..=50 {
    inquiry = Inquiry(Case(:evening, case_number))
    for i, question in inquiry.questions {
      event = inquiry.play.beats[question.beat].event
      (receiver, prop) = receipt(event, question.role) else continue
      words = prompt(event, question.role) else panic("a question has words")
      if not unwatched.swap_remove(words) { continue }
      tab = watch_replay(:evening, case_number, question: i)
      expect is_drawn_holding(tab, receiver, prop)
      tab.close()
    }
  }

  expect unwatched.is_empty()
}

test "someone who wants less motion gets the catch as a still picture, at once" {
  set_time_limit(120s)
  tab = play_to(open_case(:matinee, 10), :interview)
  tab.set_reduced_motion(true)
  give_answers(tab, Inquiry(Case(:matinee, 10)).questions.map(it => it.truth.title()))
  expect tab.count(css(".ring")) == 2 and is_drawn_holding(tab, :ghost, :carrot)
}

// Whether a ruling takes it that she gave an account of the moment.
fn cites_her(text: Str) -> Bool {
  ["her version", "her word", "She told", "She made", "so was she", "You did hear"].any(
    words => text.contains(words)
  )
}

// No ruling depends on the remark itself.
const accounts: List<Account> = [
  :changed(Remark { beat: 0 }),
  :repeated(Remark { beat: 0 }),
  :skipped,
  :unreached,
]

test "a ruling cites her account exactly when she gave one, or for a guess, when it landed there" {
  (landing, source, account) = (each(Landing.all), each(Source.all), each(accounts))

  // `examine` proves that only a changed detail has a version of hers to land on.
  if landing == :her_version and account is not :changed(_) { return }
  should_cite = if source == :guessed {
    landing == :her_version
  } else {
    account is :changed(_) | :repeated(_)
  }

  expect cites_her(ruling(landing, source, account)) == should_cite
}

test "a ruling never mistakes a moment that she skipped for one that she didn't reach" {
  (landing, source, account) = (each(Landing.all), each(Source.all), each(accounts))
  text = ruling(landing, source, account)

  // A guess, or what was rightly seen, owes nothing to her silence.
  should_say_why =
    (landing, source) is (:elsewhere, :seen) | (:elsewhere, :heard) | (:truth, :heard)
  expect text.contains("skipped") == (should_say_why and account == :skipped)
  expect text.contains("never got to") == (should_say_why and account == :unreached)
}
