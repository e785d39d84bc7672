// The faces that a puppet can pull.
pub type Mood = cheery | sly | shocked | dazed | smitten
