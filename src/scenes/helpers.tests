// What the scenes share: signing in, sending requests, and reading replies and pages.
import json
import server/scenarios { Reply, TestClient, anonymous, as_user, becomes_true }
import /src/examples
import /src/report
import /src/scenario { Scenario }
import /src/sheet { sheet_text }

pub fn sign_up(name: Str) -> TestClient {
  as_user(name).with_login(anonymous().post("/join", "name={name}&password={name}+password", :form))
}

// The body of a request for a new pipeline.
pub fn pipeline_json(name: Str, scenario: Scenario = examples.slow_sink()) -> Text {
  json.object().put("name", name).put("scenario", scenario).finish()
}

// Returns the new pipeline's id.
pub fn add_pipeline(client: TestClient, scenario: Scenario = examples.slow_sink()) -> Text {
  client.post("/pipelines", pipeline_json("ingest", scenario)).text_at("id")
}

// Adds a pipeline, waits for its baseline, and returns its id.
pub fn add_finished(client: TestClient, scenario: Scenario) -> Text {
  id = add_pipeline(client, scenario)
  _ = when_finished(client, id)
  id
}

// Asks for a new pipeline with an idempotency key, so the same `key` makes the same request.
pub fn post_with_key(client: TestClient, key: Int) -> Reply {
  client.with_header("idempotency-key", "key-{key}").post("/pipelines", pipeline_json("p{key}"))
}

// These two ask for a new run of the pipeline `id`. `entries` is the JSON inside its list.
pub fn run_with_stages(client: TestClient, id: Str, name: Str, entries: Str = "") -> Reply {
  post_run(client, id, name, list: "stages", entries)
}

pub fn run_with_watermarks(client: TestClient, id: Str, name: Str, entries: Str = "") -> Reply {
  post_run(client, id, name, list: "watermarks", entries)
}

fn post_run(client: TestClient, id: Str, name: Str, list: Str, entries: Str) -> Reply {
  client.post("/pipelines/{id}/runs", "\{\"name\":{json.quote(name)},\"{list}\":[{entries}]}")
}

// One entry of a run's `watermarks`.
pub fn watermarks(stage: Str, high: Int, low: Int) -> Text {
  json.object().put("stage", stage).put("high_watermark", high).put("low_watermark", low).finish()
}

// Waits until none of a pipeline's runs is waiting, and returns the pipeline.
pub fn when_finished(client: TestClient, id: Str, limit: Duration = 5s) -> Reply {
  expect becomes_true(limit, () => not client.get("/pipelines/{id}").contains(`"waiting"`))
  client.get("/pipelines/{id}")
}

// How many of each pipeline's runs are waiting. This reads the disk, so the counts are all from one
// moment, and the server needn't be running. A result counts once it's written, before it's shown.
pub fn waiting_counts(ids: [Text]) -> List<Int> {
  waiting = scenarios.stored_rows("runs").filter(row => not row.value.contains("summary"))
  ids.map(id => waiting.count(row => row.key.contains(id)))
}

// The path of a run that's in a pipeline's reply.
pub fn run_path(pipeline: Reply, run_at: Int) -> Text {
  "/pipelines/{pipeline.text_at("id")}/runs/{pipeline.text_at("runs.{run_at}.id")}"
}

// Downloads the spreadsheet of a run that's in a pipeline's reply.
pub fn sheet_of(client: TestClient, pipeline: Reply, run_at: Int) -> Reply {
  client.get("{run_path(pipeline, run_at)}/sheet.csv")
}

// The summary and the spreadsheet that the server should send for a run of this scenario.
pub fn expected_summary(scenario: Scenario) -> Text {
  json.encode(report.simulate_to_end(scenario).summary)
}

pub fn expected_sheet(scenario: Scenario) -> Text {
  "\u{feff}{sheet_text(scenario).replace("\n", "\r\n")}"
}

// The first piece of `html` that goes from `opening` up to `closing`.
pub fn part_of(html: Str, opening: Str, closing: Str) -> Str {
  (_, some(rest)) = html.cut_text(opening) else panic("the page has no such part")
  rest.cut_text(closing).0
}

// The comparison page's caption for one stage in one run.
pub fn caption_of(page: Str, stage: Str, run: Str) -> Text {
  charts = part_of(page, "<h2>Queue of {stage}</h2>", "<h2>")
  part_of(part_of(charts, "<figure><b>{run}</b>", "</figure>"), "<figcaption>", "</figcaption>")
}

// The cells of a run's row that have its delays and its unfinished items.
pub fn delay_cells(page: Str, run: Str) -> Text {
  cells = part_of(page, "<tr><td>{run}</td>", "</tr>").split_text("</td>").list()
  cells[6..12].map(cell => cell.trim_prefix("<td>")).join(" ")
}

// Both replies that show the run, and the comparison page, have to warn of just these stages.
pub fn expect_warnings(client: TestClient, id: Str, run_at: Int, stages: [Text]) {
  pipeline = when_finished(client, id)
  run = client.get(run_path(pipeline, run_at))
  warnings =
    stages.map(stage => json.object().put("kind", "step_too_long").put("stage", stage).finish())
  expect run.json_at("warnings") == "[{warnings.join(",")}]"
  expect pipeline.json_at("runs.{run_at}") == run.body

  (page, name) = (client.get("/pipelines/{id}/comparison").body, run.text_at("name"))
  row = part_of(page, "<tr><td>{name}", "</tr>")
  expect row.contains("Step may be too long") == not stages.is_empty()
  for at in 0..run.int_at("scenario.stages.size") {
    stage = run.text_at("scenario.stages.{at}.name")
    caption = caption_of(page, stage, name)
    expect caption.contains("step may be too long for this queue") == stages.has(stage)
    expect caption.contains("Try shorter steps with smaller rates") == stages.has(stage)
  }
}
