// Which names a new pipeline, stage or run may have.
import json
import server/scenarios
import /src/examples
import /src/main { with_server }
import ./helpers { add_finished, pipeline_json, run_with_watermarks, sign_up }

// Gives this name to a new pipeline, to a new pipeline's second stage and to a new run. Each has to
// keep it exactly, or else be refused with that name's field and save nothing.
fn expect_name(name: Str, is_accepted: Bool) {
  ann = sign_up("ann")
  id = add_finished(ann, examples.slow_sink())
  with_stage =
    pipeline_json("ingest").replace(`"store"`, json.quote(name)).replace("parse", "store")
  for (reply, field, shown_at) in [
    (ann.post("/pipelines", pipeline_json(name)), "name", "name"),
    (ann.post("/pipelines", with_stage), "scenario.stages[1].name", "scenario.stages.1.name"),
    (run_with_watermarks(ann, id, name), "name", "name"),
  ] {
    if is_accepted {
      expect reply.status() == 201 and reply.text_at(shown_at) == name
    } else {
      expect reply.status() == 400 and reply.text_at("field") == field
    }
  }

  expect scenarios.stored_rows("runs").size == if is_accepted { 4 } else { 1 }
}

test "a new name can't begin or end with white space, or hold a control character" with scenarios {
  name = each(" ", " a", "a\nb", "\u{0}", "store ", "faster ")
  with_server(() => expect_name(name, is_accepted: false))
}

test "a name may have spaces inside it, and any letters" with scenarios {
  name = each("night batch", "größe")
  with_server(() => expect_name(name, is_accepted: true))
}

// Characters of each kind, including some that look blank but are neither white space nor controls.
table Mark         | text: Str  | is_space: Bool | is_control: Bool {
  letter           | "a"        | false          | false
  space            | " "        | true           | false
  no_break_space   | "\u{a0}"   | true           | false
  line_separator   | "\u{2028}" | true           | false
  wide_space       | "\u{3000}" | true           | false
  tab              | "\t"       | true           | true
  next_line        | "\u{85}"   | true           | true
  null             | "\u{0}"    | false          | true
  delete           | "\u{7f}"   | false          | true
  last_control     | "\u{9f}"   | false          | true
  zero_width_space | "\u{200b}" | false          | false
  right_to_left    | "\u{200f}" | false          | false
  emoji            | "🚰"       | false          | false
}

test "a name is refused just for white space at an end, or a control anywhere" with scenarios {
  set_time_limit(2m)
  mark = each(Mark.all)
  (before, after) = each(("", ""), ("", "a"), ("a", ""), ("a", "b"))
  is_at_an_end = before.is_empty() or after.is_empty()
  is_refused = mark.is_control or mark.is_space and is_at_an_end
  with_server(() => expect_name("{before}{mark.text}{after}", is_accepted: not is_refused))
}
