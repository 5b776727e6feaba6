// What several files of tests share.
import random { Rng }
import ./outcome { Outcome }

pub fn pick<T: Copy>(edit rng: Rng, choices: [T]) -> T { choices[rng.below(choices.size)] }

// Every peer has stored every block, and within the limit if there is one.
pub fn everyone_finished(outcome: Outcome, limit: Duration? = none) -> Bool {
  outcome.peers.all(peer => {
    peer.finished_at is some(at) and at <= (limit else at) and not peer.storage.stored.has(false)
  })
}
