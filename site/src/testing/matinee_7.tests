// Most page tests play matinée 7. Its curtains take 1.5 seconds to open, and then each of these
// beats takes 3.
//
//    0  Judy bows.
//    1  The Doctor arrives with a fish.              Asked about. The bystander leaves it out.
//    2  Punch arrives with a broom.                  Asked about. She repeats it.
//    3  The Ghost arrives with the sausages.
//    4  The Doctor wallops Punch with the fish.      Asked about. She repeats it.
//    5  Judy steals the sausages.                    Asked about. She says that the Doctor did.
//    6  In the dark, the Ghost tugs the fish away.
//    7  The Ghost balances the fish.
//    8  Punch throws the broom to the Doctor.
//    9  The Ghost hides in the blue box.             Asked about. She leaves it out.
//   10  The Ghost springs out at Punch.
//   11  The crocodile, in a crown, robs Judy.        Asked about. She says that it robbed the Ghost.
import test_tabs { BrowserTab }
import ./steps { give_answers }

pub const the_truth = ["Fish", "Broom", "The Doctor", "Judy", "Blue starry box", "Judy"]

// The truth, but with her versions as the fourth answer and the sixth.
pub const her_story = ["Fish", "Broom", "The Doctor", "The Doctor", "Blue starry box", "The Ghost"]

// Two lapses, a right answer, a planted memory, another lapse and another planted memory. The Ghost
// would be a lapse as the third answer, but is planted as the sixth.
pub const a_muddle = ["Boot", "Carrot", "The Doctor", "The Doctor", "Red striped box", "The Ghost"]

// A lucky guess, a right answer, a lapse that's put down to hearsay, a guess that lands on her
// version, a guess that's wide of the mark and a planted memory.
pub fn give_one_of_each(tab: BrowserTab) -> BrowserTab {
  choices = ["Fish", "Broom", "Judy", "The Doctor", "Red striped box", "The Ghost"]
  give_answers(tab, choices, heard: [3], guessed: [1, 4, 5])
}

// The record's bars, if one of those statements is all that it has.
pub const true_record: List<Text> = ["2 right", "2 right", "2 right", "6 right", "None yet"]

pub const muddled_record: List<Text> = [
  "2 planted",
  "1 right, 1 lapse",
  "2 lapses",
  "1 right, 3 lapses, 2 planted",
  "None yet",
]

pub const one_of_each_record: List<Text> = [
  "1 planted, 1 guess", "1 right, 1 lapse", "2 guesses", "1 right, 1 planted", "1 lapse",
]

// What the page stored for `a_muddle` before it took guesses, and the bars that it gives.
pub const old_record = `{"entries":[{"bill":"matinee","case_number":7,"marks":[`
  + `{"treatment":"left_out","verdict":"lapse"},{"treatment":"repeated","verdict":"lapse"},`
  + `{"treatment":"repeated","verdict":"correct"},{"treatment":"changed","verdict":"planted"},`
  + `{"treatment":"left_out","verdict":"lapse"},{"treatment":"changed","verdict":"planted"}]}]}`

pub const old_bars: List<Text> = [
  "2 planted", "1 right, 1 lapse", "2 lapses", "None yet", "None yet",
]
