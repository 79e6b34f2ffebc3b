// Why a stage is refused. A `where` can't share its message, so a new pipeline, a run's `stages`
// and a run's `watermarks` each have their own copy. These tests keep the copies the same.
import server/scenarios { Reply }
import /src/examples { starting_with }
import /src/main { with_server }
import ./helpers {
  add_pipeline, pipeline_json, run_with_stages, run_with_watermarks, sign_up, watermarks,
}

fn expect_refusal(reply: Reply, field: Str, reason: Str) {
  expect reply.status() == 400 and reply.text_at("field") == field
  expect reply.text_at("message") == "{field}: {reason}"
}

// Gives these settings to a store stage that starts with 50 items, in a new pipeline and a new run.
fn send_both_ways(capacity: Int, high: Int, low: Int) -> (Reply, Reply) {
  (ann, scenario) = (sign_up("ann"), starting_with(examples.ingest(), [0, 50]))
  good = `"capacity":100,"high_watermark":80,"low_watermark":30`
  bad = "\"capacity\":{capacity},\"high_watermark\":{high},\"low_watermark\":{low}"
  as_pipeline = ann.post("/pipelines", pipeline_json("bad", scenario).replace(good, bad))
  as_run = run_with_stages(ann, add_pipeline(ann, scenario), "bad", "\{\"stage\":\"store\",{bad}}")
  (as_pipeline, as_run)
}

// Each of these settings breaks one condition, and all of the later ones that it can.
test "a stage is refused for its first fault, in the same words wherever it's sent" with scenarios {
  (capacity, high, low, reason) = each(
    (10, 20, 30, "the low watermark must be below the high watermark"),
    (10, 0, 0, "the low watermark must be below the high watermark"),
    (10, 20, 0, "the low watermark must be at least 1, since no queue falls below 0"),
    (10, 20, 5, "the high watermark can't be above the capacity"),
  )

  with_server(() => {
    (as_pipeline, as_run) = send_both_ways(capacity, high, low)
    expect_refusal(as_pipeline, "scenario.stages[1]", reason)
    expect_refusal(as_run, "stages[0]", reason)
  })
}

test "a queue that can't hold its initial depth is refused for the setting that was sent"
    with scenarios {
  with_server(() => {
    (as_pipeline, as_run) = send_both_ways(capacity: 10, high: 10, low: 5)
    expect_refusal(
      as_pipeline,
      "scenario.stages[1]",
      "the initial depth can't be above the capacity",
    )
    expect_refusal(as_run, "stages[0]", "the capacity can't be below the initial depth")
  })
}

test "watermarks that no stage could have are refused before the pipeline is looked up"
    with scenarios {
  (high, low, reason) = each(
    (0, 0, "the low watermark must be below the high watermark"),
    (20, 0, "the low watermark must be at least 1, since no queue falls below 0"),
  )

  with_server(() => {
    reply = run_with_watermarks(sign_up("ann"), "missing", "bad", watermarks("store", high, low))
    expect_refusal(reply, "watermarks[0]", reason)
  })
}
