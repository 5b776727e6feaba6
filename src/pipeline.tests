fn Pipeline.ask(edit self, block: Block, now: Duration) -> Request {
  request = Request { block, asked_at: now }
  @push(request)
  request
}

// Each request is made as the one before it is answered. Returns the time of the last answer.
fn Pipeline.answer_in_turn(
  edit self,
  count: Size,
  delay: Duration,
  start: Duration = 0s,
) -> Duration {
  for at in 0..count {
    _ = @answer(@ask(1, start + delay * at), start + delay * (at + 1))
  }

  start + delay * count
}

test "an answer reveals that the requests before it were lost" {
  var pipeline = Pipeline()
  first = pipeline.ask(1, 0s)
  second = pipeline.ask(2, 0s)
  third = pipeline.ask(3, 0s)
  expect pipeline.answer(second, 50ms) == [first]
  expect pipeline.requests.into_list() == [third]
}

test "a late answer says nothing about the requests made since" {
  var pipeline = Pipeline()
  first = pipeline.ask(1, 0s)
  expect pipeline.take_stalled(2s) == [first]

  other = pipeline.ask(2, 2s)
  again = pipeline.ask(1, 2s)
  expect pipeline.answer(first, 3s).is_empty()
  expect pipeline.requests.into_list() == [other, again]
}

test "each stall doubles the wait, up to a limit" {
  var pipeline = Pipeline()
  for wait in [2s, 4s, 8s, 16s, 32s, 32s] {
    request = pipeline.ask(1, 0s)
    expect pipeline.take_stalled(wait - 1us).is_empty()
    expect pipeline.take_stalled(wait) == [request]
  }
}

test "a slow neighbor is given longer" {
  var pipeline = Pipeline()
  _ = pipeline.answer(pipeline.ask(1, 0s), 10s)
  expect pipeline.timeout() == 30s
}

test "quick answers widen the window, and slow ones narrow it" {
  var pipeline = Pipeline()
  now = pipeline.answer_in_turn(100, 10ms)
  expect pipeline.window == 64
  _ = pipeline.answer_in_turn(100, 1010ms, start: now)
  expect pipeline.window == 2
}

test "a neighbor that's merely far away gets a wide window" {
  var pipeline = Pipeline()
  _ = pipeline.answer_in_turn(100, 3s)
  expect pipeline.window == 64
}

test "a wide window holds one to two round trips' worth of answers" {
  var pipeline = Pipeline(), now = 2s
  for (delay, gap, window) in [(99ms, 1ms, 200), (1100ms, 1ms, 100), (99ms, 10ms, 64)] {
    for _ in 0..300 {
      now += gap
      _ = pipeline.answer(pipeline.ask(1, now - delay), now)
    }

    expect pipeline.window == window
  }
}

test "a very wide window holds up to eight round trips' worth, until answers queue" {
  var pipeline = Pipeline(), now = 2s
  for (delay, window) in [(199ms, 1600), (223ms, 1600), (224ms, 400)] {
    for _ in 0..400 {
      now += 1ms
      _ = pipeline.answer(pipeline.ask(1, now - delay), now)
    }

    expect pipeline.window == window
  }
}

test "a queue on our own link narrows the window, but gives the neighbor no longer" {
  var pipeline = Pipeline()
  _ = pipeline.answer_in_turn(3, 1s)
  _ = pipeline.answer(pipeline.ask(1, 0s), 60s, lag: 59s)
  expect pipeline.window == 4 and pipeline.timeout() == 3s
}
