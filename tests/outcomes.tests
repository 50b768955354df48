// Shorthand for the one case of an answer that a test is about.

import conics { Arc, Meeting, Transform }

pub fn arc_image(arc: Arc, change: Transform) -> Arc {
  :arc(image) = arc.transformed(change) else panic("the transform isn't flat")
  image
}

// Arcs that are apart have none, and so do arcs that overlap.
pub fn meetings_of(first: Arc, second: Arc) -> List<Meeting> {
  if first.intersect(second) is :meets(meetings) { meetings } else { [] }
}
