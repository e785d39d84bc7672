// Lets a test tell what's drawn from the shapes themselves. A label such as `data-prop` could still
// be right when the wrong thing is drawn inside it.
import test_tabs { BrowserTab, css }
import ../rules/troupe { Crate, Detail, Hat, Prop, Puppet }

// A CSS selector for a shape that's in this drawing once, and in no other.
pub table landmark(detail: Detail) -> Str {
  :puppet(:punch)  => `[fill="#ffcfa3"]`                  // His chin.
  :puppet(:judy)   => `[fill="#ffd9b8"]`                  // Her face.
  :puppet(:clown)  => `[fill="#e5302d"]`                  // The red nose.
  :puppet(:doctor) => `[fill="#f1eef0"]`                  // The mustache.
  :puppet(:ghost)  => `[fill="#b5c8dc"]`                  // The hollow eyes.
  :puppet(:dog)    => `[fill="#dea566"]`                  // His face.
  :prop(:sausages) => `g:first-child > [fill="#d9604c"]`  // The first link.
  :prop(:pan)      => `[fill="#f7b21e"]`                  // The egg's yolk.
  :prop(:fish)     => `[fill="#62c6d4"]`
  :prop(:umbrella) => `[fill="#9a5fd0"]`
  :prop(:trumpet)  => `[fill="#b9831a"]`  // The bell.
  :prop(:broom)    => `[fill="#e8c56c"]`  // The bristles.
  :prop(:carrot)   => `path[fill="#ff8a2b"]`
  :prop(:lollipop) => `[fill="#f563a3"]`
  :prop(:boot)     => `[fill="#7d5236"]`
  :crate(:striped) => `rect[fill="#d8322f"] + g > rect[fill="#fffaf0"]:first-child`  // On red.
  :crate(:starry)  => `rect[fill="#2f62c4"] + g > path:first-child`                  // On blue.
  :crate(:spotted) => `rect[fill="#f7c531"] + g > circle:first-child`                // On yellow.
  :hat(:crown)     => `[fill="#f7c531"] + circle[r="5"]`                             // A jewel.
  :hat(:chef)      => `rect[fill="white"]`                                           // The band.
  :hat(:pirate)    => `[fill="#2f2838"]`
  :hat(:fez)       => `[fill="#c4213a"]`
}

pub const everything: List<Detail> = Puppet.all.map(puppet => Detail.puppet(puppet))
  + Prop.all.map(prop => Detail.prop(prop))
  + Crate.all.map(crate => Detail.crate(crate))
  + Hat.all.map(hat => Detail.hat(hat))

// Each of these is drawn once inside `scope`, and nothing else is.
pub fn expect_drawn(tab: BrowserTab, scope: Str, details: [Detail]) {
  expect details.filter(detail => tab.count(css("{scope} {landmark(detail)}")) != 1) == []
  anything = everything.map(detail => "{scope} {landmark(detail)}").join(", ")
  expect tab.count(css(anything)) == details.size
}
