// A match of an ordinary size.
import ./support/nation { Scale }
import ./support/trial

fn main() {
  scale = Scale {
    doctors: 10_000,
    regions: 25,
    hospitals_listed: 12,
    pairs_listed: 30,
    ranks_everyone: false,
  }

  trial.check_nation(scale, memory: "256M")
}
