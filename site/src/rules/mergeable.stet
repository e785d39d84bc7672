// Something that only grows, so that what two tabs have added can be put together.
pub trait Mergeable {
  // Adds whatever this one lacks.
  merge(edit self, other: Self) uses nothing
}
