// One direction of a link, which carries blocks one after another.
//
// The clock counts whole microseconds, so a block that ends partway through one is only through at
// the end of it. Wasting the rest of that microsecond would slow a fast link a great deal, since it
// can carry several blocks in one. So the lane remembers how much of it is unused, and gives that
// to the next block, if that one is ready in time.
import ./layout { ByteCount }
import ./units { Speed }

pub type Lane {
  pub readonly speed: Speed,
  free_at: Duration = 0s,  // rounded up
  unused: Int = 0,         // millionths of a bit that it could still carry by then
}
  claim @free_at >= 0s and 0 <= @unused < @speed.bits_per_second

// An exact time, as the millionths of a bit that the lane could have carried since the clock began.
pub spec fn Lane.exactly(self, at: Duration) -> Int { at.micros() * @speed.bits_per_second }

pub spec fn Lane.exact_end(self) -> Int { @exactly(@free_at) - @unused }

pub fn Lane.new(speed: Speed) -> Lane { Lane { speed } }

// Returns when the block is through.
pub fn Lane.carry(edit self, now: Duration, bytes: ByteCount) -> Duration {
  claim @speed == old @speed and result == @free_at >= now

  // Until the clock ends, each block takes exactly what its bits need, and no rounding adds up.
  claim if result.micros() < 1 << 60 {
    start = if now <= old @free_at { (old self).exact_end() } else { @exactly(now) }
    @exact_end() == start + bytes * 8_000_000
  }

  if now > @free_at { self = Lane { speed: @speed, free_at: now } }
  rest = bytes * 8_000_000 - @unused
  @free_at += rest.ceil_div(@speed.bits_per_second) * 1us
  @unused = (-rest).floor_mod(@speed.bits_per_second)
  @free_at
}
