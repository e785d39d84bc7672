// Everything that the page stores in the browser. No other file uses `storage`.
//
// Once a `storage.slot` has failed to save, it's stuck: it stops following other tabs, and its
// `change` may never save again. So each key has two slots. The reader never saves, and so never
// sticks. The writer is only ever `set`, which works even when it's stuck.
import json { Json }
import storage
import ../rules/casebook { Casebook }
import ../rules/viewings { Viewings }

// It holds just what's stored. If a save fails, it's for the caller to hold on to the value.
// The two slots are passed in, since Stet checks a saved type only where its key is written out.
pub helper slot_pair<T: Json + Copy + Owned>(reader: storage.slot<T>, writer: storage.slot<T>) {
  pub live value = reader.value

  // The same, but none in place of the default.
  pub live found = reader.found

  // `value` follows a save only a moment later, and a frozen tab may miss another's altogether.
  pub fn read_again() { reader.read_again() }

  // Returns whether it was saved.
  pub fn save(latest: T) -> Bool {
    writer.set(latest)
    not writer.has_failed
  }
}

// The report has its own sentence for a statement that couldn't be saved, in place of the notice.
live casebook_reader = storage.slot("casebook", Casebook())
live casebook_writer = storage.slot("casebook", Casebook(), shows_notice: false)
pub live casebook = slot_pair(@casebook_reader, @casebook_writer)

// This has its own key, so that a damaged record doesn't make every case new again. It's saved as
// the curtain rises, when a notice that storage is full could cover the stage.
live viewings_reader = storage.slot("viewings", Viewings())
live viewings_writer = storage.slot("viewings", Viewings(), shows_notice: false)
pub live viewings = slot_pair(@viewings_reader, @viewings_writer)

live sound_reader = storage.slot("sound", false)
live sound_writer = storage.slot("sound", false)
pub live sound = slot_pair(@sound_reader, @sound_writer)

// This leaves the default, and works even when storage is full.
pub fn erase_sound() { _ = Storage.set(:local, "sound", none) }
