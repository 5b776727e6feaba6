// Which upload slot sends the next block. As at a shop's counter, each slot holds a numbered
// ticket, and the lowest is called first. A slot takes a new ticket after each block that it sends.
import ./messages { PeerId }

pub type Ticket = Size

pub data Call { ticket: Ticket, peer: PeerId }

fn is_lower(a: Call, b: Call) -> Bool { a.ticket < b.ticket }

pub type SendOrder { last_ticket: Ticket = 0, calls: Heap<Call> = Heap() }

pub fn SendOrder.new() -> SendOrder { SendOrder {} }

// No number is given out twice.
pub fn SendOrder.new_ticket(edit self) -> Ticket {
  @last_ticket += 1
  @last_ticket
}

// This peer's slot now has a block to send.
pub fn SendOrder.note_ready(edit self, peer: PeerId, ticket: Ticket) {
  @calls.push(Call { ticket, peer }, is_lower)
}

// A call is never withdrawn, since that would take a search. So by now its slot may be gone, hold a
// newer ticket or have nothing to send.
pub fn SendOrder.next_call(edit self) -> Call? { @calls.pop(is_lower) }
