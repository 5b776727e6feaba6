// What peers say to each other.
import ./layout { Block }

pub type PeerId = Size

// The answer repeats `asked_at`, which tells two requests for one block apart.
pub data Request { block: Block, asked_at: Duration }
