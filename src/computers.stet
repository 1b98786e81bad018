// The routes for a cluster's computers. Each has one key, with which it posts its events.
import error
import json { Json }
import server/api_keys
import server/auth
import server/http { Created, Reply, Request, Response, SignedIn }
import server/private_rows { Private }
import server/verbs { Verbs }
import ./access
import ./event { Counter, DriftPpm, Name, TickMs }
import ./state { Computer, database }

const max_computers = 100

pub fn add_routes(edit router: http.Router<Text>) {
  router.write("POST /clusters/:cluster/computers", add)
  router.read("GET /clusters/:cluster/computers", list)
  router.write("PATCH /clusters/:cluster/computers/:name", change_counter)
  router.write("POST /clusters/:cluster/computers/:name/key", replace_key)
}

// The defaults suit Linux: NTP slews a clock by up to 500 ppm, and /proc/uptime counts in 10 ms.
data NewComputer is Json { name: Name, drift_ppm: DriftPpm = 500, tick_ms: TickMs = 10 }

data CounterSettings is Json { drift_ppm: DriftPpm, tick_ms: TickMs }
data ComputerView is Json { name: Text, drift_ppm: Int, tick_ms: Int }
data ComputerList is Json { computers: List<ComputerView> }

fn view(name: Str, counter: Counter) -> ComputerView {
  ComputerView { name, drift_ppm: counter.drift_ppm, tick_ms: counter.tick_ms }
}

fn add(caller: SignedIn<Text>, request: Request, cluster: Str, new: NewComputer) -> Response {
  database.write(request, caller, (state, tx) => {
    _ = access.owner_for(state, tx, cluster)
    if state.computers.has((cluster, new.name)) {
      fail error.conflict("the cluster has a computer with that name", code: "taken")
    }

    if state.computers.count_under(cluster) >= max_computers {
      fail error.conflict("the cluster has too many computers", code: "over_quota")
    }

    token = auth.new_token()
    key = api_keys.add(edit tx, caller, new.name, token, :team(cluster), max_computers)
    counter = Counter { drift_ppm: new.drift_ppm, tick_ms: new.tick_ms }
    state.computers.insert((cluster, new.name), Private(cluster, Computer {
      counter,
      key_id: key.id,
    }))

    Created(view(new.name, counter)).respond().with_token("key", token)
  })
}

fn list(caller: SignedIn<Text>, request: Request, cluster: Str) -> ComputerList {
  database.read(request, state => {
    viewer = access.viewer_for(state, caller, cluster)
    rows = state.computers.all().under(cluster).to_list()
    ComputerList {
      computers: rows.map((((_, name), stored)) => view(name, viewer.open(stored).counter)),
    }
  })
}

fn change_counter(
  caller: SignedIn<Text>,
  request: Request,
  cluster: Str,
  name: Name,
  patch: http.Patch<CounterSettings>,
) -> Response {
  database.write(request, caller, (state, tx) => {
    computer = access.owner_for(state, tx, cluster).computer(state, name)
    Counter { drift_ppm, tick_ms } = computer.counter
    wanted = patch.applied_to(CounterSettings { drift_ppm, tick_ms })
    counter = Counter { drift_ppm: wanted.drift_ppm, tick_ms: wanted.tick_ms }
    state.computers.put((cluster, name), Private(cluster, Computer { ..computer, counter }))
    http.json_of(200, view(name, counter))
  })
}

// The old key stops working at once.
fn replace_key(caller: SignedIn<Text>, request: Request, cluster: Str, name: Name) -> Response {
  database.write(request, caller, (state, tx) => {
    computer = access.owner_for(state, tx, cluster).computer(state, name)
    api_keys.revoke(edit tx, :team(cluster), computer.key_id)
    token = auth.new_token()
    key = api_keys.add(edit tx, caller, name, token, :team(cluster), max_computers)
    state.computers.put((cluster, name), Private(cluster, Computer { ..computer, key_id: key.id }))
    Created(view(name, computer.counter)).respond().with_token("key", token)
  })
}
