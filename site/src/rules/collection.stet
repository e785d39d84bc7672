// Something that only grows, so that what two tabs have added can be put together.
pub trait Collection {
  // Adds whatever this one lacks.
  add_all(edit self, other: Self) uses nothing
}
