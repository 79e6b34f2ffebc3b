// The pages that a browser opens.
import error
import markup
import server/http { Request, Response, SignedIn }
import server/page
import server/updates
import server/verbs { Verbs }
import ./access
import ./comparison
import ./names
import ./state { database }

const style: Html = embed "style.html"
const live_script: Literal = embed "live.js"

pub fn add_routes(edit router: http.Router<Text>) {
  router.read("GET /", home)
  router.read("GET /pipelines/:id/comparison", compare)
  router.stream("GET /pipelines/:id/events", watch)
  router.read("GET /live.js", (_: http.Anyone) => http.asset("text/javascript", live_script))
}

// The response to any failure. A browser is shown the sign-in form if it isn't signed in, or if
// that form was refused.
pub fn errors(request: Request, failure: error.Error) -> Response {
  is_from_form = request.method == "POST" and request.path == "/sign-in"
  if not wants_html(request) or not (is_from_form or failure.status == 401) {
    return http.coded_errors(request, failure)
  }

  has_tried = is_from_form or failure.client_code() == "bad_password"
  note = if has_tried { explain_refusal(failure.status, failure.client_code()) } else { "" }
  document(
    failure.status,
    "Sign in",
    """
      <h1>Sign in</h1><p>{note}</p>
      <form method="post" action="/sign-in">
      <label>Name <input name="name" autocomplete="username" required></label>
      <label>Password <input name="password" type="password" autocomplete="current-password" required></label>
      <button>Sign in</button>
      </form>
      """,
  )
}

// Why a sign-in was refused. The library's own messages are for programmers.
table explain_refusal(status: u16, code: Str) -> Str {
  400       | "bad_password" => "The password is missing or can't be read."
  400       | _              => "That name is blank, too long or can't be read."
  401       | "bad_password" => "That name or password is wrong."
  403       | _              => "That sign-in came from another site. Use this form instead."
  413       | _              => "That name or password is too long."
  429       | _              => "There have been too many tries. Wait a little, and try again."
  500..=599 | _              => "The server can't sign you in just now. Try again later."
  else                       => "The server couldn't accept that sign-in. Try again."
}

fn wants_html(request: Request) -> Bool {
  accepted = request.header("accept") catch _ { return false }  // No browser sends an invalid one.
  accepted is some(types) and types.contains("text/html")
}

const navigation: Html = """
  <nav><a href="/">Pipelines</a>
  <form method="post" action="/sign-out"><button>Sign out</button></form></nav>
  """

fn document(status: u16, title: Str, body: Html) -> Response {
  page.html(status, """
    <!doctype html><html lang="en"><meta charset="utf-8">
    <meta name="viewport" content="width=device-width, initial-scale=1">
    <title>{title}</title>{style}{body}</html>
    """)
}

fn home(caller: SignedIn<Text>, request: Request) -> Response {
  database.read(request, state => {
    var links = List<Html>()
    for (id, pipeline) in access.pipelines(state, access.viewer_for(caller)) {
      links.push(
        "<li><a href='/pipelines/{id}/comparison'>{names.link_text(pipeline.name)}</a></li>"
      )
    }

    list: Html = if links.is_empty() {
      "<p>There are none yet. Post one to /pipelines.</p>"
    } else {
      "<ul>{links}</ul>"
    }

    document(200, "Pipelines", "{navigation}<h1>Pipelines</h1>{list}")
  })
}

fn compare(caller: SignedIn<Text>, request: Request, id: Str) -> Response {
  database.read(request, state => {
    viewer = access.viewer_for(caller)
    pipeline = access.pipeline(state, viewer, id)
    content = comparison.render(id, pipeline, access.runs(state, viewer, id))
    document(200, pipeline.name, """
      {navigation}
      <p id="stale" role="status" class="high" hidden>This page has stopped updating. Reload it.</p>
      <main>{content}</main>
      <script type="module" src="/live.js"></script>
      """)
  })
}

// Sends `changed` at once, and again whenever one of the pipeline's runs is added, finished, given
// its delays or deleted.
fn watch(caller: SignedIn<Text>, edit out: http.Stream, request: Request, id: Str) {
  viewer = access.viewer_for(caller)
  updates.notify_on_change(
    request,
    caller.id,
    edit out,
    () => some(access.pipeline(database.state(), viewer, id).revision),
  )
}
