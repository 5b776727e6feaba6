fn Pipeline.ask(edit self, block: Block, now: Duration) -> Request {
  request = Request { block, asked_at: now }
  @push(request)
  request
}

test "an answer reveals that the requests before it were lost" {
  var pipeline = Pipeline()
  first = pipeline.ask(1, 0s)
  second = pipeline.ask(2, 0s)
  third = pipeline.ask(3, 0s)
  expect pipeline.answer(second, 50ms) == [first]
  expect pipeline.requests.into_list() == [third]
}

test "a late answer says nothing about the requests made since" {
  var pipeline = Pipeline()
  first = pipeline.ask(1, 0s)
  expect pipeline.take_stalled(2s) == [first]

  other = pipeline.ask(2, 2s)
  again = pipeline.ask(1, 2s)
  expect pipeline.answer(first, 3s).is_empty()
  expect pipeline.requests.into_list() == [other, again]
}

test "each stall doubles the wait, up to a limit" {
  var pipeline = Pipeline()
  for wait in [2s, 4s, 8s, 16s, 32s, 32s] {
    request = pipeline.ask(1, 0s)
    expect pipeline.take_stalled(wait - 1us).is_empty()
    expect pipeline.take_stalled(wait) == [request]
  }
}

test "a slow neighbor is given longer" {
  var pipeline = Pipeline()
  _ = pipeline.answer(pipeline.ask(1, 0s), 10s)
  expect pipeline.timeout() == 30s
}

test "quick answers widen the window, and slow ones narrow it" {
  var pipeline = Pipeline()
  for _ in 0..100 { _ = pipeline.answer(pipeline.ask(1, 0s), 10ms) }
  expect pipeline.window == 64
  for _ in 0..100 { _ = pipeline.answer(pipeline.ask(1, 0s), 1010ms) }
  expect pipeline.window == 2
}

test "a neighbor that's merely far away gets a wide window" {
  var pipeline = Pipeline()
  for _ in 0..100 { _ = pipeline.answer(pipeline.ask(1, 0s), 3s) }
  expect pipeline.window == 64
}

test "a queue on our own link narrows the window, but gives the neighbor no longer" {
  var pipeline = Pipeline()
  for _ in 0..3 { _ = pipeline.answer(pipeline.ask(1, 0s), 1s) }
  _ = pipeline.answer(pipeline.ask(1, 0s), 60s, lag: 59s)
  expect pipeline.window == 4 and pipeline.timeout() == 3s
}
