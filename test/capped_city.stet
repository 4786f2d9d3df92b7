// 15 hospitals of 280 posts in one capped region, with a fifth of the doctors in couples.
import ./support/trial

fn main() { trial.check_city(doctors: 4_000, expected_placed: 3_570) }
