// The stored data, and the rules that every change to it follows.
import server/saved_state { Tx }
import server/store

pub type Name = Text where not it.is_blank() and it.size <= 255, "must be 1 to 255 bytes of text"

pub data Animal { name: Name }
pub data Day { name: Name }

pub type State {
  pub animals: store.Table<Text, Animal> = store.Table(max_rows: 100_000),
  pub days: store.Table<Text, Day> = store.Table(max_rows: 10_000),
}

pub State is store.Tables

pub const database = saved_state.Database<State>.new()

pub State is saved_state.Stored {
  keeps_members = true

  fn rules(_before: State, _after: State, edit _tx: Tx) {}
}
