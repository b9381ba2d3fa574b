// A `where` can't be drawn, so this puts its ranges on a column by hand.

import ./columns
import ./walk { Profiled }

// The limits are any of the field's numbers, since what type_parts gives may be off to either side.
fn expect_loads<N: Profiled + Shown>(batch: [N], limits: (N, N), is_open: Bool, options: Options) {
  low = End { value: "{limits.0}", is_open }
  high = End { value: "{limits.1}", is_open }
  var kept = List<Kept>()
  columns.each_column<N>(batch, [], stability.as_written, (place, column) => {
    summary = baselines.summarize(column, batch.size, options)
    kept.push(Kept { place: Place { ..place, enforced: [Range { low, high }] }, summary })
  })

  made = Baseline.assemble(batch.size, options, kept)
  expect load(save(made)).compare(batch[..1]) == made.compare(batch[..1])
  expect save(load(save(made))) == save(made)
}

type Fraction = Decimal(18)
type Batch<N> = List<N> where it.size >= 1

test "every baseline that's saved loads, whatever its where's limits came through as" (
  wholes: (Batch<i128>, (i128, i128)),
  fractions: (Batch<Fraction>, (Fraction, Fraction)),
  singles: (Batch<F32>, (F32, F32)),
  doubles: (Batch<F64>, (F64, F64)),
  lengths: (Batch<Duration>, (Duration, Duration)),
  is_open: Bool,
  options: Options,
) {
  expect_loads(wholes.0, wholes.1, is_open, options)
  expect_loads(fractions.0, fractions.1, is_open, options)
  expect_loads(singles.0, singles.1, is_open, options)
  expect_loads(doubles.0, doubles.1, is_open, options)
  expect_loads(lengths.0, lengths.1, is_open, options)
}
