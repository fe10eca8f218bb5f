// The stored data. rules.stet has the rules that every change to it has to pass.
import json { Json }
import server/saved_state { Tx }
import server/store
import ./rules

// The name of something that appears in a path, such as a person or a task. It has only one
// spelling, so two names that differ never mean the same thing.
pub type Name = Text where is_name(it), "must be 1 to 40 lower-case letters, digits, - or _"

fn is_name(text: Str) -> Bool {
  1 <= text.size <= 40 and text.bytes.all(byte => byte is 'a'..='z' | '0'..='9' | '-' | '_')
}

// Words for people to read.
pub type Label = Text
  where not it.is_blank() and it.char_count() <= 100, "must be 1 to 100 characters"

// ## People

// `code` is the role as the server library knows it. It isn't a rank: each role has its own work.
pub table Role  | code: Int {
  crew          | 1
  coordinator   | 2
  administrator | 3
}

pub Role is Json

pub data Person { name: Label, role: Role }

// ## The whole state

pub type State { pub people: store.Table<Text, Person> = store.Table() }
pub State is store.Tables

pub const database = saved_state.Database<State>.new()

pub State is saved_state.Stored {
  fn rules(before: State, after: State, edit tx: Tx) { rules.check_change(before, after, edit tx) }
}
