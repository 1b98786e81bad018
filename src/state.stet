// The stored data, and the rules that it follows. Rows are kept in memory, and each change is
// synced to a log on disk before its response is sent.
import server/private_rows { Private }
import server/saved_state { Tx }
import server/store

pub type Label = Text where 1 <= it.char_count() <= 100

// How far the service's own clock may be behind the true time.
pub type ServerClockErrorMs = Int where 0 <= it <= 86_400_000

// With no `server_clock_error_ms`, the service's clock isn't used as evidence.
pub data Cluster { name: Label, server_clock_error_ms: ServerClockErrorMs? }

// Every `Private` row belongs to a cluster, and can only be read through access.stet.
pub type State { pub clusters: store.Table<Text, Private<Cluster>> = store.Table() }

pub State is store.Tables

pub const database = saved_state.Database<State>.new()

pub State is saved_state.Stored {
  keeps_members = true

  // This runs after every change, whichever route or job made it. If a rule is broken, nothing is
  // saved.
  fn rules(before: State, after: State, edit tx: Tx) {
    // A new table won't compile until it's listed here.
    State { clusters } = after

    filed_rightly = clusters.all_changes(before.clusters, (id, _, row) => is_filed_under(id, row))
    tx.guard_rule("a row belongs to the cluster in its key", filed_rightly)
  }
}

fn is_filed_under<T>(cluster: Str, row: Private<T>?) -> Bool {
  row is not some(stored) or stored.owner == cluster
}
