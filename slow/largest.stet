// A match with as many doctors, hospitals and regions as the limits allow, and every list full.
import /test/support/country { Scale }

fn main() {
  country.run(Scale {
    doctors: 20_000,
    regions: 500,
    hospitals_listed: 100,
    pairs_listed: 200,
    ranks_everyone: true,
    memory: "4G",
  })
}
