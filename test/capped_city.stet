// 15 hospitals of 280 posts in one capped region, with a fifth of the doctors in couples.
import ./support/city

fn main() { city.run(doctors: 4_000, cap: 3_570) }
