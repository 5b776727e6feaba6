# Notes

## Open questions
- **Is a piece that a peer has already started still on offer?** We say no. A peer finishes its
  started pieces first, and "the rarest" is judged among the pieces that it hasn't started.
- **Has a piece disappeared if its blocks survive, scattered over several peers?** We say yes. Nobody
  may advertise it, so nobody can fetch it.
- **Do departures count once nobody has anything left to fetch?** We say no. The run ends there, so a
  swarm that finishes and then goes home has lost nothing.

## Rules that must always hold
1. A peer advertises a piece only after storing all of its blocks.
2. Each newly started piece is among the rarest that the supplying neighbor can offer.
3. A repeated block never earns extra credit.
4. A peer's upload slots never exceed their limit, and go mostly to those who give back.
5. A request that stalls is replaced, so a lost message or a departed neighbor never strands a block.
6. The report is true: a peer has finished only if it holds every piece, its suppliers add up to what
   it stored, and a piece has disappeared exactly when no remaining peer holds it.
