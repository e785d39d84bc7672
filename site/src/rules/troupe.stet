// Everyone and everything that can appear in a show.

pub table Puppet | title: Str     | phrase: Str {
  punch          | "Mr. Punch"    | "Mr. Punch"
  judy           | "Judy"         | "Judy"
  clown          | "The Clown"    | "the Clown"
  doctor         | "The Doctor"   | "the Doctor"
  ghost          | "The Ghost"    | "the Ghost"
  dog            | "Toby the Dog" | "Toby the Dog"
}

pub table Prop | title: Str   | phrase: Str {
  sausages     | "Sausages"   | "the sausages"
  pan          | "Frying pan" | "a frying pan"
  fish         | "Fish"       | "a fish"
  umbrella     | "Umbrella"   | "an umbrella"
  trumpet      | "Trumpet"    | "a trumpet"
  broom        | "Broom"      | "a broom"
  carrot       | "Carrot"     | "a carrot"
  lollipop     | "Lollipop"   | "a lollipop"
  boot         | "Boot"       | "a boot"
}

// The boxes on the stage. Each has a pattern too, so that nobody has to tell colors apart.
pub table Crate | title: Str           | phrase: Str {
  striped       | "Red striped box"    | "the red striped box"
  starry        | "Blue starry box"    | "the blue starry box"
  spotted       | "Yellow spotted box" | "the yellow spotted box"
}

// The crocodile's disguises.
pub table Hat | title: Str   | phrase: Str {
  crown       | "Crown"      | "a crown"
  chef        | "Chef’s hat" | "a chef’s hat"
  pirate      | "Pirate hat" | "a pirate hat"
  fez         | "Fez"        | "a fez"
}

// One thing that a witness might remember, rightly or wrongly.
pub type Detail = puppet(Puppet) | prop(Prop) | crate(Crate) | hat(Hat)

// Its name on a label.
pub fn Detail.title(self) -> Str {
  match self {
    :puppet(puppet) => puppet.title
    :prop(prop) => prop.title
    :crate(crate) => crate.title
    :hat(hat) => hat.title
  }
}

// Its name in the middle of a sentence.
pub fn Detail.phrase(self) -> Str {
  match self {
    :puppet(puppet) => puppet.phrase
    :prop(prop) => prop.phrase
    :crate(crate) => crate.phrase
    :hat(hat) => hat.phrase
  }
}
