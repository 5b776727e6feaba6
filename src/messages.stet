// What peers say to each other.

pub type PeerId = Size
