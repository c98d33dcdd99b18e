// Scripts get a development build, in which adding to an IdMap rechecks all of it. So the
// collection here is modest, and slow/large.stet has one of a real size.
import ./stopping
import ./tour
import ./type_ahead

fn main() {
  tour.run(tour.Sizes { names: 1_000, specimens: 2_000, chain_length: 200 })
  type_ahead.run(specimens: 2_000)
  stopping.run()
}
