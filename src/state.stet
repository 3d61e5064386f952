// The stored data, and the rules that every change to it follows.
import server/saved_state { Tx }
import server/store

pub type Name = Text where not it.is_blank() and it.size <= 255, "must be 1 to 255 bytes of text"

pub data Animal { name: Name }

pub type State { pub animals: store.Table<Text, Animal> = store.Table() }
pub State is store.Tables

pub const database = saved_state.Database<State>.new()

pub State is saved_state.Stored {
  keeps_members = true

  fn rules(before: State, after: State, edit tx: Tx) {
    State { animals } = after

    tx.guard_rule(
      "the shelter has at most 100,000 animals",
      animals.size() <= 100_000 or animals.size() <= before.animals.size(),
      message: "There are too many animals.",
    )
  }
}
