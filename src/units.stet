// Quantities as a scenario writes them, each with its unit.
import printf
import settings
import time
import ./layout { ByteCount }

fn parse_size(text: Str) -> Int? { settings.SizeBase.decimal.parse_size(text) }

// The size of a file, a piece or a block. It's a type apart from SizeOrZero so that each can say in
// its own words what it accepts.
pub data PositiveSize { bytes: ByteCount }

pub PositiveSize is Shown {
  fn text(self) -> Text { printf.format_size(@bytes, :binary) }
}

pub PositiveSize is FromText {
  misfit = `must be a size from 1 byte to 1TiB, such as "256KiB"`

  fn read(text: Str) -> PositiveSize? {
    PositiveSize { bytes: try ByteCount.of(try parse_size(text)) }
  }
}

// How much of a file a peer has, which may be nothing.
pub data SizeOrZero { bytes: Size }

pub SizeOrZero is Shown {
  fn text(self) -> Text { printf.format_size(@bytes, :binary) }
}

pub SizeOrZero is FromText {
  misfit = `must be a size, such as "300MiB"`

  fn read(text: Str) -> SizeOrZero? { SizeOrZero { bytes: try Size.of(try parse_size(text)) } }
}

type Positive = Int where it >= 1

pub data Speed { bits_per_second: Positive }

pub Speed is Shown {
  fn text(self) -> Text { "{@bits_per_second}bit/s" }
}

pub Speed is FromText {
  misfit = `must be a speed above 0, such as "100Mbit/s"`

  fn read(text: Str) -> Speed? {
    // The number is read as a size, which could end in a byte unit of either case.
    number = try text.strip_suffix("bit/s")
    if number.lower_ascii().ends_with("b") { return none }
    bits = try parse_size(number)
    Speed { bits_per_second: try Positive.of(bits) }
  }
}

// Rounds up to a microsecond, so don't add it up over blocks. A `Lane` keeps the fractions.
pub fn Speed.time_to_send(self, bytes: ByteCount) -> Duration {
  (bytes * 8_000_000).ceil_div(@bits_per_second) * 1us
}

pub data Span { duration: Duration } where duration >= 0s

pub Span is Shown {
  fn text(self) -> Text { time.format_duration(@duration) }
}

pub Span is FromText {
  misfit = `must be a length of time, such as "20ms" or "1m30s"`

  fn read(text: Str) -> Span? {
    duration = try time.parse_duration(text)
    if duration < 0s { none } else { Span { duration } }
  }
}

pub data Loss { percent: F64 } where 0.0 <= percent <= 100.0

pub Loss is Shown {
  fn text(self) -> Text { "{@percent}%" }
}

pub Loss is FromText {
  misfit = `must be a percentage from 0 to 100, such as "2.5%"`

  fn read(text: Str) -> Loss? {
    percent = try (try text.strip_suffix("%")).to_float()
    if 0.0 <= percent <= 100.0 { Loss { percent } } else { none }
  }
}

expect PositiveSize.read("256KiB") == PositiveSize { bytes: 262_144 }
expect PositiveSize.read("1.5MB") == PositiveSize { bytes: 1_500_000 }
expect PositiveSize.read(each("0", "-1", "2TiB", "large", "")) is none

expect SizeOrZero.read("1.5MB") == SizeOrZero { bytes: 1_500_000 }
expect SizeOrZero.read(each("0B", "0", "0MiB")) == SizeOrZero { bytes: 0 }
expect SizeOrZero.read(each("-1B", "half", "")) is none

expect Speed.read("2.5Mbit/s") == Speed { bits_per_second: 2_500_000 }
expect Speed.read(each("0bit/s", "100", "10MB/s", "bit/s")) is none
expect Speed { bits_per_second: 3 }.time_to_send(1) == 2_666_667us

test "a speed may have any prefix, but no byte unit" {
  (prefix, scale) = each(
    ("", 1),
    ("k", 1000),
    ("K", 1000),
    ("Ki", 1 << 10),
    ("M", 1_000_000),
    ("Mi", 1 << 20),
    ("G", 1_000_000_000),
    ("Ti", 1 << 40),
  )
  start = "100" + each("", " ") + prefix
  expect Speed.read(start + "bit/s") == Speed { bits_per_second: 100 * scale }
  expect Speed.read(start + each("B", "b", "B ", "byte", "bytes") + "bit/s") is none
}

expect Span.read("1m30s") == Span { duration: 90s }
expect Span.read(each("-1s", "30", "soon")) is none

expect Loss.read("2.5%") == Loss { percent: 2.5 }
expect Loss.read(each("2", "-1%", "101%", "NaN%")) is none
