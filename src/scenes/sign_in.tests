// Signing in and out, in a browser or by a program.
import json
import server/scenarios { Reply, anonymous, day, set_disk_fault, wait }
import /src/main { with_server }
import ./helpers { add_pipeline, part_of, sign_up }

test "a browser signs in by a form, finds its pipelines and signs out" with scenarios {
  with_server(() => {
    id = add_pipeline(sign_up("ann"))
    path = "/pipelines/{id}/comparison"
    expect anonymous().get(path).header("content-type").starts_with("application/json")

    var browser = anonymous().with_header("accept", "text/html").with_cookies()
    form = browser.get(path)
    expect form.status() == 401 and form.contains("/sign-in") and not form.contains("is wrong")
    expect browser.post("/sign-in", "name=ann&password=a+bad+guess").contains("is wrong")
    expect browser.post("/sign-in", "name=ann&password=ann+password").contains(path)
    expect browser.get(path).contains("Queue of store")

    expect browser.post_cross_site("/sign-out", "").status() == 403
    expect browser.post("/sign-out", "").contains("/sign-in")
    expect browser.get(path).status() == 401
  })
}

// What a sign-in page says is wrong. The reply has to be that page.
fn sign_in_note(reply: Reply) -> Text {
  expect reply.header("content-type").starts_with("text/html")
  expect reply.body.contains(`<form method="post" action="/sign-in">`)
  copy part_of(reply.body, "<h1>Sign in</h1><p>", "</p>")
}

test "a form with a blank name or no password comes back, and says which" with scenarios {
  (sent, note, code, message) = each(
    ("name=+&password=x", "That name is blank", "bad_request", "a name has to be 1 to 1,024 bytes"),
    ("name=ann", "The password is missing", "bad_password", "the password is missing"),
  )

  with_server(() => {
    form = anonymous().with_header("accept", "text/html").post("/sign-in", sent, :form)
    expect form.status() == 400 and sign_in_note(form).starts_with(note)

    plain = anonymous().post("/sign-in", sent, :form)
    expect plain.status() == 400
    expect plain.body == json.object().put("error", code).put("message", message).finish()
  })
}

type Field = absent | correct | blank | too_long | too_large | typed(Text)
type Obstacle = nothing | other_site | full_disk

fn Field.in_form(self, name: Str, correct: Str) -> Text {
  value: Text = match self {
    :absent => return ""
    :correct => correct
    :blank => " "
    :too_long => "x".repeat(2000)
    :too_large => "x".repeat(70_000)
    :typed(text) => text
  }

  "{name}={value.percent_encode()}"
}

// Signs in as a program and as a browser. Returns the status, and the browser's sentence if any.
fn sign_in_both_ways(name: Field, password: Field, obstacle: Obstacle) -> (Int, Text) {
  _ = sign_up("ann")
  var client = anonymous()
  match obstacle {
    :nothing => {}
    :other_site => client = client.with_header("sec-fetch-site", "cross-site")
    :full_disk => set_disk_fault(:full, optional: true)
  }

  sent = "{name.in_form("name", "ann")}&{password.in_form("password", "ann password")}"
  plain = client.post("/sign-in", sent, :form)
  form = client.with_header("accept", "text/html").post("/sign-in", sent, :form)
  expect form.status() == plain.status()
  expect form.contains("retry-after") == plain.contains("retry-after")
  if plain.status() == 303 { return (303, "") }

  expect plain.header("content-type") == "application/json"
  (form.status(), sign_in_note(form))
}

test "however a sign-in is refused, a browser gets the form and a sentence, with the same status" (
  name: Field,
  password: Field,
) with scenarios {
  set_time_limit(2m)
  obstacle = each(Obstacle.all)
  with_server(() => {
    (status, note) = sign_in_both_ways(name, password, obstacle)
    if status != 303 { expect note.ends_with(".") and not note.contains("_") }
  })
}

test "each refusal of the form has a sentence of its own" with scenarios {
  cases: List<(Field, Field, Obstacle, Int, Text)> = [
    (:absent, :correct, :nothing, 400, "name is blank"),
    (:too_long, :correct, :nothing, 400, "too long"),
    (:correct, :blank, :nothing, 401, "is wrong"),
    (:correct, :correct, :other_site, 403, "another site"),
    (:correct, :too_large, :nothing, 413, "too long"),
    (:correct, :correct, :full_disk, 507, "Try again later"),
  ]
  (name, password, obstacle, expected, words) = cases[each(0..cases.size)]
  with_server(() => {
    (status, note) = sign_in_both_ways(name, password, obstacle)
    expect status == expected and note.contains(words)
  })
}

test "an old session needs the password to delete the account" with scenarios {
  with_server(() => {
    ann = sign_up("ann")
    wait(day)
    expect ann.delete("/me").status() == 403
    expect ann.call("DELETE", "/me", `{"password":"ann password"}`).status() == 204
  })
}

test "a new member's home page says how to add a pipeline" with scenarios {
  with_server(() => {
    expect sign_up("ann").get("/").contains("There are none yet. Post one to /pipelines.")
  })
}
