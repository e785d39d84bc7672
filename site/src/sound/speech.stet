// Reads the bystander's speeches aloud, while Sound is on and the witness is with her.
import ./setting
import ./voice { Voice }

// Whether this tab has given her words, and hasn't stopped her since. `hush` can't go by the
// setting, which may already be off. Nor can it always stop the voice, since tabs share one, and
// this tab would then cut her off in another just by opening or by changing its screen.
var may_be_speaking = false

pub fn speak(words: Str) {
  if not setting.is_sound_on { return }
  hush()
  Voice.say(words)
  @may_be_speaking = true
}

pub fn hush() {
  if @may_be_speaking { Voice.stop() }
  @may_be_speaking = false
}

task hush_when_off {
  run while not setting.is_sound_on

  hush()
}

// A browser may go on with a speech after its page has gone.
task hush_when_gone {
  loop {
    await Window.wait_for(["pagehide"])
    hush()
  }
}
