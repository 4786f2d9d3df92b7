// A match with as many doctors, hospitals and regions as the limits allow, and every list full.
//
// Its two neighbours go to the extremes of no couples and all couples. This has a usual share of
// them, so it's the one that can hold the search to a bar on how many are unplaced or passed over.
import /test/support/nation { Scale }
import /test/support/trial

fn main() {
  scale = Scale {
    doctors: 20_000,
    regions: 500,
    hospitals_listed: 100,
    pairs_listed: 200,
    ranks_everyone: true,
  }

  trial.check_nation(scale, memory: "4G")
}
