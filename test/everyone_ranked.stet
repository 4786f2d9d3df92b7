// A hospital can't tell who has asked for it, so each may well rank every doctor. A server that has
// room to store those rankings has to be able to close the match too.
//
// The largest match ranks about six times as many, and is promised to close in 4 GB. This has a
// smaller share of that, since the other lists here are short.
import ./support/nation { Scale }
import ./support/trial

fn main() {
  scale = Scale {
    doctors: 8_000,
    regions: 20,
    hospitals_listed: 12,
    pairs_listed: 30,
    ranks_everyone: true,
  }

  trial.check_nation(scale, memory: "384M")
}
