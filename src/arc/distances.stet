// Distances along an arc, which run from its start and in its direction.

part of arc

// It's right to 1e-13 of itself, however short or thin the arc is.
pub fn Arc.length(self) -> F64 { @ruler().length_to(@sweep.abs()) }

fn Arc.ruler(self) -> Ruler { Ruler(@ellipse.radii(), @start_angle, @turn()) }
