// The pages that a browser opens.
import markup
import server/http { Request, Response, SignedIn }
import server/page
import server/verbs { Verbs }
import ./access
import ./comparison
import ./state { database }

const style: Html = embed "style.html"

pub fn add_routes(edit router: http.Router<Text>) {
  router.read("GET /pipelines/:id/comparison", compare)
}

fn document(status: u16, title: Str, body: Html) -> Response {
  page.html(status, """
    <!doctype html><html lang="en"><meta charset="utf-8">
    <meta name="viewport" content="width=device-width, initial-scale=1">
    <title>{title}</title>{style}{body}</html>
    """)
}

fn compare(caller: SignedIn<Text>, request: Request, id: Str) -> Response {
  database.read(request, state => {
    viewer = access.viewer_for(caller)
    pipeline = access.pipeline(state, viewer, id)
    content = comparison.render(id, pipeline, access.runs(state, viewer, id))
    document(200, pipeline.name, "<main>{content}</main>")
  })
}
