// The routes for clusters. A cluster is one owner's computers, which share a timeline.
import json { Json }
import server/http { Created, Reply, Request, Response, SignedIn }
import server/private_rows { Private }
import server/verbs { Verbs }
import ./state { Cluster, database, Label, ServerClockErrorMs }

pub fn add_routes(edit router: http.Router<Text>) { router.write("POST /clusters", create) }

data Settings is Json { name: Label, server_clock_error_ms: ServerClockErrorMs? = 2_000 }

data ClusterView { id: Text, name: Text, server_clock_error_ms: Int? }
ClusterView is Json { writes_null = true }

fn view(id: Str, cluster: Cluster) -> ClusterView {
  ClusterView { id, name: cluster.name, server_clock_error_ms: cluster.server_clock_error_ms }
}

fn create(caller: SignedIn<Text>, request: Request, settings: Settings) -> Response {
  database.write(request, caller, (state, tx) => {
    id = tx.new_id()
    cluster = Cluster { name: settings.name, server_clock_error_ms: settings.server_clock_error_ms }
    state.clusters.insert(id, Private(id, cluster))
    Created(view(id, cluster)).respond()
  })
}
