// The three shows that a player can choose from.

// If the bystander is heard out, the constable's questions come in three groups of one size: about
// details that she changed, that she repeated faithfully, and that she left out.
pub table Bill | title: Str   | pace: Str       | beat_seconds: F64 | group_size: Int {
  matinee      | "Matinée"    | "A gentle trot" | 3.0               | 2
  evening      | "Evening"    | "Brisk"         | 2.4               | 3
  gala         | "Gala night" | "Pandemonium"   | 1.8               | 4
}

pub fn Bill.question_count(self) -> Int { 3 * @group_size }
