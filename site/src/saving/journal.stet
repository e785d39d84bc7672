// Keeps something that only grows, while every tab adds to it and storage may be full.
import json { Json }
import ../rules/mergeable { Mergeable }
import ./slots { slot_pair }

pub helper journal<T: Mergeable + Json + Equal + Copy + Owned>(stored: slot_pair<T>, empty: T) {
  // What this tab has added and couldn't save.
  var unsaved = empty

  pub live value = merged(stored.value, @unsaved)

  pub fn newest() -> T {
    stored.read_again()
    @value
  }

  // Returns whether the addition was saved. If not, it waits, and is saved after the next that is.
  pub fn add(addition: T) -> Bool {
    // The addition goes by itself, since there may be room for it and not for all that's waiting.
    if not save(addition) {
      @unsaved.merge(addition)
      return false
    }

    if @unsaved != empty and save(@unsaved) { @unsaved = empty }
    true
  }

  fn save(additions: T) -> Bool {
    stored.read_again()
    stored.save(merged(stored.value, additions))
  }
}

fn merged<T: Mergeable>(take whole: T, additions: T) -> T {
  whole.merge(additions)
  whole
}
