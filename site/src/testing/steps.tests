// The one way in which page tests play a case. Only `open_case` opens a tab. Every other step takes
// one, plays on to the screen that it needs, and gives the tab back, so that steps can be nested:
//
//     tab = give_answers(make_excuses(open_case()), the_truth)
import test_tabs { BrowserTab, css, open_tab, wait }
import ../rules/bill { Bill }
import ../rules/progress { Phase }

// Most tests play matinée 7, which is written out in matinee_7.tests.
pub fn open_case(bill: Bill = :matinee, number: Int = 7) -> BrowserTab {
  open_tab("/?case={number}&show={bill.name}")
}

table screen_for(phase: Phase) -> Str {
  :playbill  => ".playbill"
  :show      => ".show"
  :gossip    => ".conversation"
  :interview => ".statement"
  :report    => ".report"
}

fn phase_shown(tab: BrowserTab) -> Phase {
  Phase.all.first_where(it => tab.count(css(screen_for(it))) == 1) else panic("no screen is shown")
}

// On the way, the witness hears her out, and swears to the first choice in each line-up.
pub fn play_to(tab: BrowserTab, goal: Phase) -> ignorable BrowserTab {
  tab.set_frame_rate(5)
  for phase in Phase.all[Int(phase_shown(tab))..Int(goal)] {
    match phase {
      :playbill => tab.click("Raise the curtain")
      :show => wait(40s)  // No show is longer.
      :gossip => hear_her_out(tab).click("Face the constable")
      :interview => while phase_shown(tab) == :interview { give_first_choice(tab) }
      :report => panic("nothing comes after the report")
    }
  }

  expect phase_shown(tab) == goal
  tab
}

pub fn reply_to_her(tab: BrowserTab) -> ignorable BrowserTab {
  play_to(tab, :gossip).click(css(".conversation .primary"))
  wait(1s)
  tab
}

// This stops at her goodbye.
pub fn hear_her_out(tab: BrowserTab) -> ignorable BrowserTab {
  while not tab.is_visible("Face the constable") { reply_to_her(tab) }
  tab
}

pub fn make_excuses(tab: BrowserTab, after_replies: Int = 0) -> ignorable BrowserTab {
  for _ in 0..after_replies { reply_to_her(tab) }
  play_to(tab, :gossip).click("Make your excuses")
  expect phase_shown(tab) == :interview
  tab
}

pub fn give_first_choice(tab: BrowserTab, saying: Str = "I saw it") {
  play_to(tab, :interview).click(css(".lineup label:first-child input"))
  tab.click(saying)
}

// The witness says that they saw everything, apart from the questions that are listed by number.
pub fn give_answers(
  tab: BrowserTab,
  choices: [Str],
  heard: [Int] = [],
  guessed: [Int] = [],
) -> ignorable BrowserTab {
  play_to(tab, :interview)
  for i, choice in choices {
    tab.click(choice)
    if guessed.has(i + 1) {
      tab.click("I’m guessing")
    } else {
      tab.click(if heard.has(i + 1) { "I only heard it" } else { "I saw it" })
    }
  }

  tab
}

// The quickest way through any case, for a test that doesn't mind what the answers are.
pub fn hurry_to_report(tab: BrowserTab) -> ignorable BrowserTab {
  play_to(make_excuses(tab), :report)
}

pub fn number_shown(tab: BrowserTab) -> Int {
  tab.texts(css(".case-number"))[0].replace("Case no. ", "").to_int() else panic("no case number")
}

// Storage is still full afterward.
pub fn finish_with_storage_full(tab: BrowserTab) -> BrowserTab {
  tab.set_storage_full(true)
  hurry_to_report(tab)
}

pub fn finish_another(tab: BrowserTab) {
  tab.click("Take another case")
  hurry_to_report(tab)
}
