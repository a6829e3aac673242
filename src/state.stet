// The stored data, and the rules that it follows. Rows are kept in memory, and each change is
// synced to a log on disk before its response is sent.
import server/saved_state { Tx }
import server/store
import ./access
import ./packet { Packet }
import ./terms { Artisan, Operation, Rates }

pub data PacketIndexes { stage: store.Index<Text> }

pub PacketIndexes is store.Indexes<Text, Packet> {
  fn add_keys(edit self, _id: Text, packet: Packet) { @stage.add(packet.stage.label().name) }
}

pub type State {
  pub artisans: store.Table<Text, Artisan> = store.Table(),      // by member id
  pub operations: store.Table<Text, Operation> = store.Table(),  // by name
  pub rates: Rates? = none,
  pub packets: store.Table<Text, Packet, store.InMemory, PacketIndexes> = store.Table(),
}

pub State is store.Tables

pub const database = saved_state.Database<State>.new()

pub State is saved_state.Stored {
  keeps_members = true

  // This runs after every change, whichever route made it. If a rule is broken, nothing is saved.
  fn rules(before: State, after: State, edit tx: Tx) {
    // A new table won't compile until it's listed here.
    State { artisans, operations, rates, packets: _ } = after
    by_owner = tx.role >= access.owner_role

    same_terms = artisans.all_changes(before.artisans, (_, _, _) => false)
      and operations.all_changes(before.operations, (_, _, _) => false)
      and rates == before.rates
    tx.guard_rule("only the owner sets the terms", by_owner or same_terms)
  }
}
