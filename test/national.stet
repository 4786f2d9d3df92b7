// A match of an ordinary size.
import ./support/country { Scale }

fn main() {
  country.run(Scale {
    doctors: 10_000,
    regions: 25,
    hospitals_listed: 12,
    pairs_listed: 30,
    ranks_everyone: false,
    memory: "256M",
  })
}
