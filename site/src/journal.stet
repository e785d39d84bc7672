// Keeps a collection in the browser, where every tab adds to it and storage may be full.
import json { Json }
import storage
import ./rules/mergeable { Mergeable }

// It takes two slots with the same key. Once a slot has failed to save, it stops following other
// tabs, and its `change` may never save again. So one only reads, and the other is only ever `set`.
pub helper journal<T: Mergeable + Json + Equal + Copy + Owned>(
  reader: storage.slot<T>,
  writer: storage.slot<T>,
  empty: T,
) {
  // What this tab has added and couldn't save.
  var unsaved = empty

  pub live value = merged(reader.value, @unsaved)

  // Whether the latest addition couldn't be saved. If so, it's saved after the next that can be.
  pub var has_failed = false

  // This is the same as `value`, unless the tab has missed another's save, as a frozen one may.
  pub fn newest() -> T {
    reader.read_again()
    @value
  }

  // `make_addition` runs on the newest value, which gives its result, and then on an empty one,
  // which gives just what it adds. If it fails, nothing changes.
  pub fn add<R: Owned, E>(make_addition: pure fn(edit T) -> R fails E) -> R fails E {
    var whole = newest(), addition = empty
    outcome = make_addition(edit whole)
    _ = make_addition(edit addition)

    // The addition goes by itself, since there may be room for it and not for all that's waiting.
    @has_failed = not save(addition)
    if @has_failed {
      @unsaved.merge(addition)
    } else if @unsaved != empty and save(@unsaved) {
      @unsaved = empty
    }

    outcome
  }

  fn save(additions: T) -> Bool {
    reader.read_again()
    writer.set(merged(reader.value, additions))
    not writer.has_failed
  }
}

fn merged<T: Mergeable>(take whole: T, additions: T) -> T {
  whole.merge(additions)
  whole
}
