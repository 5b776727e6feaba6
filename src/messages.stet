// What peers say to each other. Any message may be lost, and none is acknowledged.
import bitset { BitSet }
import ./layout { Block, Piece }

pub type PeerId = Size

// The answer repeats `asked_at`, which tells two requests for one block apart.
pub data Request { block: Block, asked_at: Duration }

pub type Message =
  | status(pieces: BitSet, has_slot: Bool)  // a greeting, repeated to make up for lost messages
  | have(Piece)                             // the sender has completed this piece
  | grant                                   // the receiver now has one of the sender's slots
  | refuse(List<Request>)                   // it has no slot, and these won't be answered
  | request(Request)
  | cancel(Block)
  | block(Request)  // the block's bytes, in answer to this request

pub data Envelope { to: PeerId, message: Message }

pub spec fn advertises(message: Message, piece: Piece) -> Bool {
  match message {
    :status(pieces, _) => pieces.has(piece)
    :have(completed) => completed == piece
    :grant | :refuse(_) | :request(_) | :cancel(_) | :block(_) => false
  }
}
