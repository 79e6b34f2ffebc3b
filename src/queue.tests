import ./examples { stage_of }

fn small_queue() -> Queue { Queue(stage_of("store", 1, capacity: 8, high: 6, low: 3)) }

test "the feeder pauses at the high watermark, and not one item sooner" {
  var queue = small_queue()
  expect queue.advance(taken: 0, offered: 5) == 5 and not queue.is_feeder_paused
  expect queue.advance(taken: 0, offered: 1) == 1 and queue.is_feeder_paused
  expect queue.advance(taken: 0, offered: 1) == 0
}

test "the feeder resumes below the low watermark, and not at it" {
  var queue = small_queue()
  _ = queue.advance(taken: 0, offered: 6)
  expect queue.advance(taken: 3, offered: 9) == 0 and queue.depth == 3 and queue.is_feeder_paused
  expect queue.advance(taken: 1, offered: 9) == 0 and not queue.is_feeder_paused
  expect queue.advance(taken: 0, offered: 3) == 3 and not queue.is_feeder_paused
}

test "a large batch fills the queue, and no more" {
  var queue = small_queue()
  _ = queue.advance(taken: 0, offered: 5)
  expect queue.advance(taken: 2, offered: 100) == 5 and queue.depth == 8
}

test "a queue that starts at the high watermark or above has paused its feeder" {
  (initial_depth, accepted) = each((5, 2), (6, 0), (8, 0))
  var queue = Queue(Stage { ..small_queue().stage, initial_depth })
  expect queue.depth == initial_depth and queue.advance(taken: 2, offered: 2) == accepted
}
