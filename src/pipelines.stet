// The routes for a member's pipelines.
import json { Json }
import server/http { Created, Reply, Request, Response, SignedIn }
import server/private_rows { Private }
import server/verbs { Verbs }
import ./access
import ./scenario { Name, Scenario }
import ./state { database, Pipeline }

pub fn add_routes(edit router: http.Router<Text>) { router.write("POST /pipelines", create) }

data NewPipeline is Json { name: Name, scenario: Scenario }
data PipelineView is Json { id: Text, name: Text, scenario: Scenario }

fn create(caller: SignedIn<Text>, request: Request, new: NewPipeline) -> Response {
  database.write(request, caller, (state, tx) => {
    viewer = access.writer_for(tx)
    id = tx.new_id()
    pipeline = Pipeline { name: new.name, scenario: new.scenario }
    state.pipelines.insert(viewer.pipeline_key(id), Private(tx.user_id, pipeline))
    Created(PipelineView { id, name: new.name, scenario: new.scenario }).respond()
  })
}
