// The routes for a member's pipelines.
import json { Json }
import server/http { Created, Reply, Request, Response, SignedIn }
import server/verbs { Verbs }
import ./access { Viewer }
import ./ids
import ./memory
import ./names
import ./runs { RunView }
import ./scenario { Name, Scenario }
import ./state { database, Pipeline, State }
import ./workers

pub fn add_routes(edit router: http.Router<Text>) {
  router.write("POST /pipelines", create)
  router.read("GET /pipelines", list)
  router.read("GET /pipelines/:id", show)
  router.write("DELETE /pipelines/:id", delete)
}

data NewPipeline is Json { name: Name, scenario: Scenario }
data PipelineView is Json { id: Text, name: Text, scenario: Scenario, runs: List<RunView> }

fn NewPipeline.check_names(self) {
  names.check("name", @name)
  for at, stage in @scenario.stages { names.check("scenario.stages[{at}].name", stage.name) }
}

fn view(state: State, viewer: Viewer, id: Str) -> PipelineView {
  pipeline = access.pipeline(state, viewer, id)
  PipelineView {
    id,
    name: pipeline.name,
    scenario: pipeline.scenario,
    runs: access.runs(state, viewer, id).map(((run_id, run)) => runs.view(run_id, run)),
  }
}

fn create(caller: SignedIn<Text>, request: Request, new: NewPipeline) -> Response {
  id = ids.new(access.newest_pipeline_id(database.state(), access.viewer_for(caller)))
  run_id = ids.new(newest: none)
  room = memory.room()
  response = database.write(request, caller, (state, tx) => {
    new.check_names()
    viewer = access.writer_for(tx)
    pipeline = Pipeline { name: new.name, scenario: new.scenario }
    state.add_pipeline(viewer, id, run_id, pipeline, room)
    Created(view(state, viewer, id)).respond()
  })

  workers.submit(access.viewer_for(caller).run_key(id, run_id))
  response
}

data ListedPipeline is Json { id: Text, name: Text }
data PipelineList is Json { pipelines: List<ListedPipeline> }

// The quota keeps this short enough to need no pages.
fn list(caller: SignedIn<Text>, request: Request) -> PipelineList {
  database.read(request, state => {
    pipelines = access.pipelines(state, access.viewer_for(caller))
    PipelineList {
      pipelines: pipelines.map(((id, found)) => ListedPipeline { id, name: found.name }),
    }
  })
}

fn show(caller: SignedIn<Text>, request: Request, id: Str) -> PipelineView {
  database.read(request, state => view(state, access.viewer_for(caller), id))
}

fn delete(caller: SignedIn<Text>, request: Request, id: Str) -> Response {
  database.write(request, caller, (state, tx) => {
    viewer = access.writer_for(tx)
    _ = access.pipeline(state, viewer, id)  // This fails unless the viewer has such a pipeline.
    state.pipelines.remove(viewer.pipeline_key(id))
    _ = state.runs.remove_range(:under(viewer.pipeline_key(id)))
    http.empty(204)
  })
}
