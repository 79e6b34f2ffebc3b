import ./examples

fn change(stage: Name, high_watermark: Items, low_watermark: Items) -> Change {
  Change { stage, high_watermark, low_watermark }
}

test "only the named stages' watermarks change" {
  var expected = examples.slow_sink()
  expect apply(examples.slow_sink(), []) == expected

  expected.stages[1] = Stage { ..expected.stages[1], high_watermark: 2, low_watermark: 1 }
  expect apply(examples.slow_sink(), [change("store", 2, 1)]) == expected

  expected.stages[0] = Stage { ..expected.stages[0], high_watermark: 6, low_watermark: 5 }
  expect apply(examples.slow_sink(), [change("store", 2, 1), change("parse", 6, 5)]) == expected
}

test "a change that doesn't fit the scenario is refused" {
  for (bad, reason) in [
    (change("Store", 3, 1), "the pipeline has no stage with that name"),
    (change("parse", 3, 1), "that stage is listed twice"),
    (change("store", 5, 1), "the high watermark can't be above the capacity"),
    (Change { stage: "store", capacity: 3 }, "the high watermark can't be above the capacity"),
    (
      Change { stage: "store", high_watermark: 2 },
      "the low watermark must be below the high watermark",
    ),
    (
      Change { stage: "store", low_watermark: 0 },
      "the low watermark must be at least 1, since no queue falls below 0",
    ),
  ] {
    expect apply(examples.slow_sink(), [change("parse", 2, 1), bad]) fails e
      and e.position == 1
      and e.reason == reason
  }
}

test "a stage keeps its initial depth, so its capacity can't go below that" {
  filled = examples.starting_with(examples.slow_sink(), [1, 3])
  smaller = Change { stage: "store", capacity: 3, high_watermark: 2, low_watermark: 1 }
  expect apply(filled, [smaller]).stages.map(stage => stage.initial_depth) == [1, 3]
  expect apply(filled, [Change { ..smaller, capacity: 2 }]) fails e
    and e == Refused { position: 0, reason: "the capacity can't be below the initial depth" }
}
