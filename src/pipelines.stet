// The routes for a member's pipelines.
import json { Json }
import server/http { Created, Reply, Request, Response, SignedIn }
import server/private_rows { Private }
import server/verbs { Verbs }
import ./access
import ./scenario { Name, Scenario }
import ./state { database, Pipeline }

pub fn add_routes(edit router: http.Router<Text>) {
  router.write("POST /pipelines", create)
  router.read("GET /pipelines", list)
  router.read("GET /pipelines/:id", show)
  router.write("DELETE /pipelines/:id", delete)
}

data NewPipeline is Json { name: Name, scenario: Scenario }
data PipelineView is Json { id: Text, name: Text, scenario: Scenario }

fn create(caller: SignedIn<Text>, request: Request, new: NewPipeline) -> Response {
  database.write(request, caller, (state, tx) => {
    viewer = access.writer_for(tx)
    id = tx.new_id()
    pipeline = Pipeline { name: new.name, scenario: new.scenario }
    state.pipelines.insert(viewer.pipeline_key(id), Private(tx.user_id, pipeline))
    Created(PipelineView { id, name: new.name, scenario: new.scenario }).respond()
  })
}

data ListedPipeline is Json { id: Text, name: Text }
data PipelineList is Json { pipelines: List<ListedPipeline> }

// The quota keeps this short enough to need no pages.
fn list(caller: SignedIn<Text>, request: Request) -> PipelineList {
  database.read(request, state => {
    pipelines = access.pipelines(state, access.viewer_for(caller))
    PipelineList {
      pipelines: pipelines.map(((id, found)) => ListedPipeline { id, name: found.name }),
    }
  })
}

fn show(caller: SignedIn<Text>, request: Request, id: Str) -> PipelineView {
  database.read(request, state => {
    pipeline = access.pipeline(state, access.viewer_for(caller), id)
    PipelineView { id, name: pipeline.name, scenario: pipeline.scenario }
  })
}

fn delete(caller: SignedIn<Text>, request: Request, id: Str) -> Response {
  database.write(request, caller, (state, tx) => {
    viewer = access.writer_for(tx)
    _ = access.pipeline(state, viewer, id)  // This fails unless the viewer has such a pipeline.
    state.pipelines.remove(viewer.pipeline_key(id))
    http.empty(204)
  })
}
