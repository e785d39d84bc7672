// Every kind of event, cast in every way. There are few enough for a test to try them all.
pub fn all_events() -> List<Event> {
  var events = List<Event>()
  for actor in Puppet.all {
    events.extend([:bow(actor), :deliver(actor)])
    for hat in Hat.all { events.push(:chomp(actor, hat)) }
    for crate in Crate.all { events.push(:hide(actor, crate)) }
    for prop in Prop.all {
      events.extend([:enter(actor, prop), :balance(actor, prop)])
      for crate in Crate.all {
        events.extend([:stash(actor, prop, crate), :fetch(actor, prop, crate)])
      }
    }

    for target in Puppet.all.filter(other => other != actor) {
      events.extend([:steal(actor, target), :kiss(actor, target), :chase(actor, target)])
      for crate in Crate.all { events.push(:spring(actor, target, crate)) }
      for prop in Prop.all {
        events.extend([:give(actor, target, prop), :toss(actor, target, prop)])
        events.extend([:tug(actor, target, prop), :wallop(actor, target, prop)])
      }
    }
  }

  events
}

test "the list of all events leaves out only those that a puppet does to itself" (event: Event) {
  expect all_events().has(event) == (event.actor() != event.target())
}
