// 15 hospitals of 1,400 posts in one capped region, with a fifth of the doctors in couples.
import ./support/trial

fn main() { trial.check_city(doctors: 20_000, expected_placed: 17_850) }
