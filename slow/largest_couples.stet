// The closing that takes the most memory. It's the largest match with everyone in a couple, since
// 200 pairs name twice as many posts for each doctor as a single doctor's list does.
import /test/support/nation { Scale }
import /test/support/trial

fn main() {
  scale = Scale {
    doctors: 20_000,
    regions: 500,
    couple_every: 2,
    hospitals_listed: 100,
    pairs_listed: 200,
    ranks_everyone: true,
  }

  _ = trial.refereed_report(nation.invent(scale), "4G", 10m)
}
