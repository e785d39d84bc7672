// Steps that the screens' tests share. Most play the matinée of case 7, which goes like this:
//
//    0  Judy bows.
//    1  The Doctor arrives with a fish.              Asked about. The bystander leaves it out.
//    2  Punch arrives with a broom.                  Asked about. She repeats it.
//    3  The Ghost arrives with the sausages.
//    4  The Doctor wallops Punch with the fish.      Asked about. She repeats it.
//    5  Judy steals the sausages.                    Asked about. She says that the Doctor did.
//    6  In the dark, the Ghost tugs the fish away.
//    7  The Ghost balances the fish.
//    8  Punch throws the broom to the Doctor.
//    9  The Ghost hides in the blue box.             Asked about. She leaves it out.
//   10  The Ghost springs out at Punch.
//   11  The crocodile, in a crown, robs Judy.        Asked about. She says that it robbed the Ghost.
import test_tabs { BrowserTab, css, open_tab, wait }
import ../rules/bill { Bill }

// At a matinée the curtains take 1.5 seconds to open, and each beat takes 3.
pub fn start_show(bill: Bill = :matinee, case_number: Int = 7) -> BrowserTab {
  tab = open_tab("/?case={case_number}&show={bill.name}")
  tab.set_frame_rate(5)
  tab.click("Raise the curtain")
  tab
}

pub fn meet_bystander(bill: Bill = :matinee, case_number: Int = 7) -> BrowserTab {
  tab = start_show(bill, case_number)
  wait(40s)
  tab
}

pub fn reply_to_her(tab: BrowserTab) {
  tab.click(css(".conversation .primary"))
  wait(1s)
}

pub fn hear_her_out(tab: BrowserTab) {
  while not tab.is_visible("Face the constable") { reply_to_her(tab) }
}

pub fn meet_constable(bill: Bill = :matinee, case_number: Int = 7) -> BrowserTab {
  tab = meet_bystander(bill, case_number)
  hear_her_out(tab)
  tab.click("Face the constable")
  tab
}

pub fn make_excuses_after(replies: Int, case_number: Int = 7) -> BrowserTab {
  tab = meet_bystander(:matinee, case_number)
  for _ in 0..replies { reply_to_her(tab) }
  tab.click("Make your excuses")
  tab
}

pub const the_truth = ["Fish", "Broom", "The Doctor", "Judy", "Blue starry box", "Judy"]

// The truth, but with her versions as the fourth answer and the sixth.
pub const her_story = ["Fish", "Broom", "The Doctor", "The Doctor", "Blue starry box", "The Ghost"]

// Two lapses, a right answer, a planted memory, another lapse and another planted memory. The Ghost
// would be a lapse as the third answer, but is planted as the sixth.
pub const a_muddle = ["Boot", "Carrot", "The Doctor", "The Doctor", "Red striped box", "The Ghost"]

// The witness says that they saw everything, apart from the questions that are listed by number.
pub fn give_answers(tab: BrowserTab, choices: [Str], heard: [Int] = [], guessed: [Int] = []) {
  for i, choice in choices {
    tab.click(choice)
    if guessed.has(i + 1) {
      tab.click("I’m guessing")
    } else {
      tab.click(if heard.has(i + 1) { "I only heard it" } else { "I saw it" })
    }
  }
}

pub fn finish_case(choices: [Str], heard: [Int] = [], guessed: [Int] = []) -> BrowserTab {
  tab = meet_constable()
  give_answers(tab, choices, heard: heard, guessed: guessed)
  tab
}

// A lucky guess, a right answer, a lapse that's put down to hearsay, a guess that lands on her
// version, a guess that's wide of the mark and a planted memory.
pub fn finish_with_one_of_each() -> BrowserTab {
  choices = ["Fish", "Broom", "Judy", "The Doctor", "Red striped box", "The Ghost"]
  finish_case(choices, heard: [3], guessed: [1, 4, 5])
}

// Takes a tab that's at any playbill to the constable's first question, as quickly as can be.
pub fn hurry_to_constable(tab: BrowserTab) {
  tab.set_frame_rate(4)
  tab.click("Raise the curtain")
  wait(40s)
  tab.click("Make your excuses")
}

// The same, and on to the report, by swearing to the first choice in each line-up.
pub fn hurry_to_report(tab: BrowserTab) {
  hurry_to_constable(tab)
  while tab.count(css(".lineup")) > 0 {
    tab.click(css(".lineup label:first-child input"))
    tab.click("I saw it")
  }
}
