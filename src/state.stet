// The stored data, and the rules that every change to it has to follow.
import server/saved_state { Tx }
import server/store

pub const planner_role = 1

// What a planner calls a match, a region, a hospital or a doctor. It appears in paths.
pub type Code = Text
  where 1 <= it.size <= 32 and it.bytes.all(byte => byte is 'a'..='z' | '0'..='9' | '-'),
    "must be 1 to 32 lower-case letters, digits or hyphens"

pub type Name = Text
  where not it.is_blank() and it.char_count() <= 100, "must be 1 to 100 characters"

// A closed match is waiting for its result.
pub type Stage = open | closed | published

// One year's placement.
pub data Match { name: Name, stage: Stage = :open }

pub type State { pub matches: store.Table<Text, Match> = store.Table() }
pub State is store.Tables

pub const database = saved_state.Database<State>.new()

pub State is saved_state.Stored {
  keeps_members = true

  fn rules(before: State, after: State, edit tx: Tx) {
    State { matches } = after
    is_planner = tx.role >= planner_role

    opened_by_planner = matches.all_changes(before.matches, (_, _, _) => is_planner)
    tx.guard_rule("only a planner opens a match", opened_by_planner)
  }
}
