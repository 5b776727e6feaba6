type Few = Int where 0 <= it <= 3

data Drawn { due_in: Few, can_send: Bool, can_receive: Bool, pieces: List<Few> }

test "a lull lasts until two who are due could trade, or the last is due" (drawn: List<Drawn>) {
  sets = drawn.map(each => BitSet.of(each.pieces.map(piece => Size(piece))))
  traders = List.filled_by(drawn.size, at => Trader {
    due_at: drawn[at].due_in * 1s,
    can_send: drawn[at].can_send,
    can_receive: drawn[at].can_receive,
    pieces: sets[at],
  })

  var trades = List<Duration>()
  for sender in drawn.filter(each => each.can_send) {
    for receiver in drawn.filter(each => each.can_receive) {
      if sender.pieces.any(piece => not receiver.pieces.has(piece)) {
        trades.push(max(sender.due_in, receiver.due_in) * 1s)
      }
    }
  }

  expect end_of_lull(traders) == (trades.min() else traders.map(each => each.due_at).max())
}
