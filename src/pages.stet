// The pages that a browser opens.
import error
import markup
import server/http { Request, Response, SignedIn }
import server/page
import server/updates
import server/verbs { Verbs }
import ./access
import ./comparison
import ./state { database }

const style: Html = embed "style.html"
const live_script: Literal = embed "live.js"

pub fn add_routes(edit router: http.Router<Text>) {
  router.read("GET /", home)
  router.read("GET /pipelines/:id/comparison", compare)
  router.stream("GET /pipelines/:id/events", watch)
  router.read("GET /live.js", (_: http.Anyone) => http.asset("text/javascript", live_script))
}

// The response to any failure. A browser that isn't signed in is shown the form for that.
pub fn errors(request: Request, failure: error.Error) -> Response {
  if failure.status != 401 or not wants_html(request) { return http.coded_errors(request, failure) }

  note = if failure.client_code() == "bad_password" {
    "That name or password is wrong."
  } else {
    ""
  }

  document(
    401,
    "Sign in",
    """
      <h1>Sign in</h1><p>{note}</p>
      <form method="post" action="/sign-in">
      <label>Name <input name="name" autocomplete="username" required></label>
      <label>Password <input name="password" type="password" autocomplete="current-password" required></label>
      <button>Sign in</button>
      </form>
      """,
  )
}

fn wants_html(request: Request) -> Bool {
  accepted = request.header("accept") catch _ { return false }  // No browser sends an invalid one.
  accepted is some(types) and types.contains("text/html")
}

const navigation: Html = """
  <nav><a href="/">Pipelines</a>
  <form method="post" action="/sign-out"><button>Sign out</button></form></nav>
  """

fn document(status: u16, title: Str, body: Html) -> Response {
  page.html(status, """
    <!doctype html><html lang="en"><meta charset="utf-8">
    <meta name="viewport" content="width=device-width, initial-scale=1">
    <title>{title}</title>{style}{body}</html>
    """)
}

fn home(caller: SignedIn<Text>, request: Request) -> Response {
  database.read(request, state => {
    var links = List<Html>()
    for (id, pipeline) in access.pipelines(state, access.viewer_for(caller)) {
      links.push("<li><a href='/pipelines/{id}/comparison'>{pipeline.name}</a></li>")
    }

    list: Html = if links.is_empty() {
      "<p>There are none yet. Post one to /pipelines.</p>"
    } else {
      "<ul>{links}</ul>"
    }

    document(200, "Pipelines", "{navigation}<h1>Pipelines</h1>{list}")
  })
}

fn compare(caller: SignedIn<Text>, request: Request, id: Str) -> Response {
  database.read(request, state => {
    viewer = access.viewer_for(caller)
    pipeline = access.pipeline(state, viewer, id)
    content = comparison.render(id, pipeline, access.runs(state, viewer, id))
    document(200, pipeline.name, """
      {navigation}
      <p id="stale" role="status" class="high" hidden>This page has stopped updating. Reload it.</p>
      <main>{content}</main>
      <script type="module" src="/live.js"></script>
      """)
  })
}

// Sends `changed` at once, and again whenever one of the pipeline's runs is added, finished or
// deleted.
fn watch(caller: SignedIn<Text>, edit out: http.Stream, request: Request, id: Str) {
  viewer = access.viewer_for(caller)
  updates.notify_on_change(
    request,
    caller.id,
    edit out,
    () => some(access.pipeline(database.state(), viewer, id).revision),
  )
}
