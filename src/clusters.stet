// The routes for clusters. A cluster is one owner's computers, which share a timeline.
import error
import json { Json }
import server/http { Created, Reply, Request, Response, SignedIn }
import server/private_rows { Private }
import server/verbs { Verbs }
import ./access
import ./state { Role, Cluster, database, Label, ServerClockErrorMs }

const max_clusters_owned = 10

pub fn add_routes(edit router: http.Router<Text>) {
  router.write("POST /clusters", create)
  router.read("GET /clusters", list)
  router.write("PATCH /clusters/:cluster", change)
}

data Settings is Json { name: Label, server_clock_error_ms: ServerClockErrorMs? = 2_000 }

fn Settings.of(cluster: Cluster) -> Settings {
  Settings { name: cluster.name, server_clock_error_ms: cluster.server_clock_error_ms }
}

fn Settings.to_cluster(self) -> Cluster {
  Cluster { name: @name, server_clock_error_ms: @server_clock_error_ms }
}

data ClusterView { id: Text, name: Text, server_clock_error_ms: Int?, role: Role }
ClusterView is Json { writes_null = true }

fn view(id: Str, cluster: Cluster, role: Role) -> ClusterView {
  ClusterView { id, name: cluster.name, server_clock_error_ms: cluster.server_clock_error_ms, role }
}

fn create(caller: SignedIn<Text>, request: Request, settings: Settings) -> Response {
  database.write(request, caller, (state, tx) => {
    owned = state.clusters_of(tx.user_id).count(cluster => state.is_owner(tx.user_id, cluster))
    if owned >= max_clusters_owned {
      fail error.conflict("you have too many clusters", code: "over_quota")
    }

    (id, cluster) = (tx.new_id(), settings.to_cluster())
    state.clusters.insert(id, Private(id, cluster))
    state.roles.insert((id, tx.user_id), :owner)
    Created(view(id, cluster, :owner)).respond()
  })
}

data ClusterList is Json { clusters: List<ClusterView> }

fn list(caller: SignedIn<Text>, request: Request) -> ClusterList {
  database.read(request, state => {
    clusters = state.clusters_of(caller.id).map(id => {
      viewer = access.viewer_for(state, caller, id)
      view(id, viewer.cluster(state), viewer.role)
    })

    ClusterList { clusters }
  })
}

fn change(
  caller: SignedIn<Text>,
  request: Request,
  cluster: Str,
  patch: http.Patch<Settings>,
) -> Response {
  database.write(request, caller, (state, tx) => {
    owner = access.owner_for(state, tx, cluster)
    changed = patch.applied_to(Settings.of(owner.cluster(state))).to_cluster()
    state.clusters.put(cluster, Private(cluster, changed))
    http.json_of(200, view(cluster, changed, :owner))
  })
}
