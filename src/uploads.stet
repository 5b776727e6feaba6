// One peer's upload slots, and the requests that wait in them. Neighbors wait in two ways:
// - They stand in line for a turn, which is a spell of holding a slot. The line only decides the
//   open slot and ties, since gifts come first.
// - Those that hold a slot share the link, a block at a time, in the order of their tickets.
import ./backlog { Backlog }
import ./layout { Block, Layout, Piece }
import ./messages { PeerId, Request }
import ./reciprocity { Candidate }
import ./send_order { Call, SendOrder, Ticket }

// Bytes received since the start, by supplier.
pub type Credit = Map<PeerId, Size>

pub data Slot {
  ticket: Ticket,
  queue: Backlog = Backlog(),
  last_round: Size? = none,    // of a distant holder's turn
  first_piece: Piece? = none,  // that the holder asked for
  blocks_sent: Size = 0,
}

pub type Uploads {
  pub readonly limit: Size,
  layout: Layout,
  pub readonly slots: Map<PeerId, Slot> = Map(),
  send_order: SendOrder = SendOrder(),
  pub readonly round: Size = 0,
  pub readonly credit_at_review: Credit = Map(),
  pub readonly credit_before: Credit = Map(),  // at the review before that one
  turns_given: Size = 0,
  last_turn: Map<PeerId, Size> = Map(),  // the number of each neighbor's latest turn
  distant: Map<PeerId, Size> = Map(),    // the rounds that each has in which to ask for a block
}
  claim @slots.size <= @limit

pub data Review { granted: List<PeerId>, revoked: Map<PeerId, Slot> }

pub fn Uploads.new(limit: Size, layout: Layout) -> Uploads {
  claim result.limit == limit

  Uploads { limit, layout }
}

pub fn Uploads.has_slot(self, peer: PeerId) -> Bool { @slots.has(peer) }

pub fn Uploads.has_vacancy(self) -> Bool { @slots.size < @limit }

// What this neighbor has given since the review before last.
pub spec fn Uploads.gift(self, peer: PeerId, credit: Credit) -> Int {
  (credit.get(peer) else 0) - (@credit_before.get(peer) else 0)
}

// All the slots are in use, and only an open one is held by someone who gave less than this peer.
pub spec fn Uploads.outranks(self, peer: PeerId, before: Uploads, credit: Credit) -> Bool {
  @slots.size == @limit
    and @slots.keys().count(holder => before.gift(holder, credit) < before.gift(peer, credit))
      <= Int(reciprocity.has_open_slot(@limit, @round))
}

pub spec fn Uploads.is_next_round(self, before: Uploads, credit: Credit) -> Bool {
  @round == before.round + 1
    and identical(@credit_before, before.credit_at_review)
    and identical(@credit_at_review, credit)
}

pub spec fn Uploads.is_same_round(self, before: Uploads) -> Bool {
  @round == before.round
    and identical(@credit_before, before.credit_before)
    and identical(@credit_at_review, before.credit_at_review)
}

// A round could be over before this neighbor's request arrives. So its turn only begins with that
// request, if it comes within `rounds_to_ask`, and lasts to the end of the next round.
pub fn Uploads.note_distant(edit self, peer: PeerId, rounds_to_ask: Size) {
  @distant[peer] = rounds_to_ask
}

fn Uploads.new_slot(edit self, peer: PeerId) -> Slot {
  Slot {
    ticket: @send_order.new_ticket(),
    last_round: @distant.get(peer).map(rounds_to_ask => @round + rounds_to_ask),
  }
}

fn Uploads.allows_for_distance(self, slot: Slot) -> Bool {
  slot.last_round is some(last) and @round <= last
}

// Part of a piece can't be passed on, so a turn lasts until its first piece has been sent. That's
// only while the holder waits for our link, and not its own, and allows for sending each block
// twice.
fn Uploads.is_mid_piece(self, slot: Slot) -> Bool {
  slot.blocks_sent < 2 * @layout.blocks_per_piece
    and slot.queue.requests.any(request => slot.first_piece == @layout.piece_of(request.block))
}

// Those who have waited longest come first, after any holder whose turn isn't over yet.
fn Uploads.place_in_line(self, peer: PeerId) -> Int {
  is_mid_turn =
    @slots.get(peer) is some(slot) and (@allows_for_distance(slot) or @is_mid_piece(slot))
  if is_mid_turn { -1 } else { @last_turn.get(peer) else 0 }
}

// Gifts count for two rounds, so that a neighbor isn't judged on a moment.
fn Uploads.candidates(self, peers: [PeerId], credit: Credit) -> List<Candidate> {
  claim every each in result {
    peers.has(each.peer) and each.gave == @gift(each.peer, credit)
  }

  claim every peer in peers {
    any each in result { each.peer == peer }
  }

  peers.sorted_by(peer => @place_in_line(peer)).map(peer => Candidate {
    peer,
    gave: (credit.get(peer) else 0) - (@credit_before.get(peer) else 0),
  })
}

fn Uploads.note_turns(edit self, chosen: [Candidate]) {
  for candidate in chosen {
    @turns_given += 1
    @last_turn[candidate.peer] = @turns_given
  }
}

// Starts a round, in which all the slots are shared out again among the neighbors that want one.
pub fn Uploads.review(edit self, wanting: [PeerId], credit: Credit) -> Review {
  claim @is_next_round(old self, credit)
  claim every peer in wanting { @has_slot(peer) or @outranks(peer, old self, credit) }

  @round += 1
  opens_one = reciprocity.has_open_slot(@limit, @round)
  chosen = reciprocity.choose(@candidates(wanting, credit), @limit, opens_one)
  @note_turns(chosen)
  @credit_before = replace(edit @credit_at_review, credit)

  granted = chosen.map(each => each.peer).filter(peer => not @has_slot(peer))

  // Those who stay keep their tickets, or a slow link would never get past the first few.
  var earlier = replace(edit @slots, Map())
  for at, each in chosen {
    invariant @slots.keys() == chosen[..at].map(holder => holder.peer)

    if @has_slot(each.peer) { panic("each neighbor is listed once") }
    slot = earlier.swap_remove(each.peer) else @new_slot(each.peer)
    @slots[each.peer] = slot
  }

  prove every peer in wanting {
    if not @has_slot(peer) { @outranks(peer, old self, credit) }
  } by {
    holders = @slots.keys()
    prove holders.size == chosen.size
    prove every at, holder in holders { (old self).gift(holder, credit) == chosen[at].gave }
  }

  Review { granted, revoked: earlier }
}

// Forgets the slots, their tickets and the line. Gifts age by the reviews that were missed, but
// those don't count as rounds, or absences could make every round one with an open slot.
pub fn Uploads.restart(edit self, missed_reviews: Size, credit: Credit) {
  if missed_reviews >= 1 { @credit_before = replace(edit @credit_at_review, credit) }
  if missed_reviews >= 2 { @credit_before = credit }
  @slots.clear()
  @send_order = SendOrder()
  @last_turn.clear()
  @distant.clear()
}

// Gives away free slots between reviews, and returns who got them.
pub fn Uploads.fill_vacancies(edit self, wanting: [PeerId], credit: Credit) -> List<PeerId> {
  claim every peer: PeerId {
    @has_slot(peer) == ((old self).has_slot(peer) or result.has(peer))
  }

  claim every other in wanting {
    @has_slot(other) or every peer in result { @gift(peer, credit) >= @gift(other, credit) }
  }

  waiting = @candidates(wanting.filter(peer => not @has_slot(peer)), credit)
  chosen = reciprocity.choose(waiting, @limit - @slots.size, opens_one: false)
  @note_turns(chosen)
  for each in chosen {
    slot = @new_slot(each.peer)
    @slots[each.peer] = slot
  }

  chosen.map(each => each.peer)
}

pub fn Uploads.revoke(edit self, peer: PeerId) -> Slot? {
  claim every holder: PeerId {
    if @has_slot(holder) { (old self).has_slot(holder) }
  }

  @slots.swap_remove(peer)
}

// Returns false if the peer has no slot.
pub fn Uploads.enqueue(edit self, peer: PeerId, request: Request) -> Bool {
  edit slot = @slots.get(peer) else return false
  if slot.queue.requests.is_empty() { @send_order.note_ready(peer, slot.ticket) }
  slot.queue.push(request)
  if slot.first_piece is none {
    slot.first_piece = @layout.piece_of(request.block)
    if @distant.has(peer) { slot.last_round = @round + 1 }
  }

  true
}

pub fn Uploads.cancel(edit self, peer: PeerId, block: Block) {
  edit slot = @slots.get(peer) else return
  slot.queue.cancel(block)
}

// Returns the oldest request of the slot that has the lowest ticket, of those that have any.
pub fn Uploads.next(edit self) -> (PeerId, Request)? {
  claim if result is some((peer, _)) { (old self).has_slot(peer) }

  loop {
    Call { ticket, peer } = try @send_order.next_call()
    edit slot = @slots.get(peer) else continue
    if slot.ticket != ticket or slot.queue.requests.is_empty() { continue }

    request = slot.queue.pop()
    slot.blocks_sent += 1
    slot.ticket = @send_order.new_ticket()
    if not slot.queue.requests.is_empty() { @send_order.note_ready(peer, slot.ticket) }
    return (peer, request)
  }
}
