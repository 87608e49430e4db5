// Things that are each turned this far from the last never line up, as in the head of a sunflower.
pub const golden_angle: F32 = 2.3999632
