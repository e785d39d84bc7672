// Whether Sound is on. All tabs share the choice, and it's off until it's asked for.
import ../saving/slots

// A choice that this tab couldn't save.
var unsaved: Bool? = none

pub live is_sound_on = @unsaved else slots.sound.value

pub fn toggle_sound() {
  choose(not @is_sound_on)

  // Off is the default, so it can reach the other tabs even if there's no room to save it.
  if @unsaved == false { slots.erase_sound() }
}

fn choose(is_on: Bool) {
  @unsaved = if slots.sound.save(is_on) { none } else { is_on }
  slots.sound.read_again()
}

// A later choice, in any tab, takes the place of one that couldn't be saved.
task follow_other_tabs {
  restart on slots.sound.found

  if @unsaved is not none { choose(slots.sound.value) }
}
