// Keeps a collection in the browser, where every tab adds to it and storage may be full.
import json { Json }
import storage
import ./rules/mergeable { Mergeable }

// It takes two slots with the same key. Once a slot has failed to save, it stops following other
// tabs, and its `change` may never save again. So one only reads, and the other is only ever `set`.
pub helper journal<T: Mergeable + Json + Equal + Copy + Owned>(
  reader: storage.slot<T>,
  writer: storage.slot<T>,
  empty: T,
) {
  // What this tab has added and couldn't save.
  var unsaved = empty

  pub live value = merged(reader.value, @unsaved)

  // This is the same as `value`, unless the tab has missed another's save, as a frozen one may.
  pub fn newest() -> T {
    reader.read_again()
    @value
  }

  // Returns whether the addition was saved. If not, it waits, and is saved after the next that is.
  pub fn add(addition: T) -> Bool {
    // The addition goes by itself, since there may be room for it and not for all that's waiting.
    if not save(addition) {
      @unsaved.merge(addition)
      return false
    }

    if @unsaved != empty and save(@unsaved) { @unsaved = empty }
    true
  }

  fn save(additions: T) -> Bool {
    reader.read_again()
    writer.set(merged(reader.value, additions))
    not writer.has_failed
  }
}

fn merged<T: Mergeable>(take whole: T, additions: T) -> T {
  whole.merge(additions)
  whole
}
