// What a later round begins with.
import ./state { State }

// Copies entries from the round before into one that has just been added.
pub fn carry_over(edit state: State, previous: Str, next: Str) {
  for ((_, id), region) in state.regions.all().under(previous).to_list() {
    state.regions.insert((next, id), region)
  }

  for ((_, id), hospital) in state.hospitals.all().under(previous).to_list() {
    state.hospitals.insert((next, id), hospital)
  }
}
