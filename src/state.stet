// The stored data, and the rules that every change has to follow.
import server/saved_state { Tx }
import server/store
import ./phones { Phone }

pub type State {
  pub phones: store.Table<Text, Phone> = store.Table(),  // by name
}

pub State is store.Tables

pub const database = saved_state.Database<State>.new()

pub State is saved_state.Stored {
  fn rules(before: State, after: State, edit tx: Tx) {
    State { phones } = after  // A new table won't compile until it's listed here.

    only_forward = phones.all_changes(before.phones, (name, _, phone) => {
      earlier = before.phones.get(name) else return true
      later = phone else return true
      earlier.specs.version <= later.specs.version
    })

    kept_only_forward = tx.keeps_rule("a phone never goes back to an older version", only_forward)
    proved require kept_only_forward

    tx.guard_rule(
      "the lab has at most 200 phones",
      phones.size() <= 200,
      message: "The lab has too many phones.",
    )
  }
}
