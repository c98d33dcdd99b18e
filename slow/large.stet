// Run this in an empty folder, with PROGRAM set to an optimized build.
import /test/tour
import /test/type_ahead

fn main() {
  tour.run(tour.Sizes { names: 50_000, specimens: 100_000, chain_length: 5_000 })
  type_ahead.run(specimens: 100_000)
}
