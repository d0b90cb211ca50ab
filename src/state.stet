// The stored data, and the rules that every change to it has to pass.
import server/saved_state { Tx }
import server/store
import ./network { Network }
import ./roles { Role }

pub type State { pub network: Network = Network() }
pub State is store.Tables

pub const database = saved_state.Database<State>.new()

pub State is saved_state.Stored {
  keeps_members = true

  fn rules(before: State, after: State, edit tx: Tx) {
    State { network } = after  // A new table won't compile until it's listed here.
    keeps_records = tx.role >= Role.records.level

    assets_by_staff = network.assets.all_changes(before.network.assets, (_, _, _) => keeps_records)
    tx.guard_rule("only records staff change the network", assets_by_staff)

    cleared_by_staff =
      network.stuck_since.all_old_rows(before.network.stuck_since, _ => keeps_records)
    tx.guard_rule("only records staff say that a stuck valve works again", cleared_by_staff)
  }
}
