// The numbers that name a car and a moment, for the cars and the simulation alike.

pub type CarId = Size

// Time is counted in slots, each of which is long enough for one packet.
pub type Slot = Size
