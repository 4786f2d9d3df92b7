// 15 hospitals of 1,400 posts in one capped region, with a fifth of the doctors in couples.
import ./support/city

fn main() { city.run(doctors: 20_000, cap: 17_850) }
