// The second case, for a test that needs two. She changes the second detail to Judy, and the fourth
// to the striped box.
import test_tabs { BrowserTab }
import ./steps { give_answers }

pub fn take_her_word_for_the_box(tab: BrowserTab) -> ignorable BrowserTab {
  choices = ["Fish", "Mr. Punch", "The Clown", "Red striped box", "Judy", "Mr. Punch"]
  give_answers(tab, choices, heard: [4])
}
