// Profiles inputs that would be slow or crash if the work weren't in proportion to the data.

import stability { Baseline, Options, Profiled, Report, profile }

data Event { id: Text, amount: F64, items: List<Int> }
data Charge { fee: Int, card: (Int, Bool)? }
data Chain { weight: Int, next: Box<Chain>? }
data Customer { secret: Text, email: Text, city: Text, n: Int }
Customer is Profiled { skip secret }

const batch_size = 500_000
const longest_list = 50_000
const depth = 2000

fn events(shift: F64) -> List<Event> {
  List.filled_by(batch_size, at => Event {
    id: "event {at}",
    amount: F64(at * 7919 % batch_size) + shift,
    items: List.filled(if at == 0 { longest_list } else { 2 }, at),
  })
}

// Profiles the batches directly, and checks that a saved baseline gives the same report.
fn profile_both_ways<R: Profiled>(
  reference: [R],
  current: [R],
  options: Options = Options {},
) -> Report {
  report = profile(reference, current, options)
  if Baseline.load(Baseline.of(reference, options).save()).compare(current) != report {
    panic("a baseline gave another report")
  }

  report
}

fn check_wide() {
  report = profile_both_ways(events(0.0), events(F64(batch_size / 2)))
  if report.fields.size != longest_list + 3 { panic("a field was lost") }

  first = report.fields[0]
  if first.path != "amount" or first.bins.any(bin => bin.reference != batch_size / 10) {
    panic("the amounts weren't binned by deciles")
  }

  if report.fields[1].psi != 0.0 { panic("a field that didn't change has drifted") }
}

fn check_moved() {
  reference = List.filled(batch_size, Charge { fee: 0, card: none })
  current = List.filled_by(batch_size, at => Charge { fee: at + 1, card: (at, true) })
  report = profile_both_ways(reference, current)
  if report.fields.size != 4 or report.fields.any(field => field.psi < 1.0) {
    panic("a constant that moved or a tuple that appeared hasn't drifted")
  }
}

// Every amount is an edge, and nine in ten of those need two more digits.
fn check_rounded() {
  amounts = List.filled_by(batch_size, at => F64(1_000_000 + at * 7919 % batch_size) + 0.25)
  report = profile_both_ways(amounts, amounts, Options { max_bins: batch_size, edge_digits: 6 })
  bins = report.fields[0].bins
  if bins.size != batch_size or bins.any(bin => bin.reference != 1 or bin.current != 1) {
    panic("the amounts didn't each keep a bin")
  }

  if report.fields[0].edges()[8..11].map(edge => "{edge}")
      != ["1000008.3", "1000010", "1000010.3"] {
    panic("the edges weren't rounded")
  }
}

fn check_deep() {
  var chain = Chain { weight: 0, next: none }
  for weight in 1..depth { chain = Chain { weight, next: Box.of(chain) } }
  batch = [chain]

  // Each level has its weight, and each but the first has a field for whether it's there.
  if profile_both_ways(batch, batch).fields.size != 2 * depth - 1 { panic("a level was lost") }
}

fn check_saved_size() {
  customers = List.filled_by(1_000_000, i => Customer {
    secret: "hidden",
    email: "user{i}",
    city: "Oslo",
    n: i,
  })

  text = Baseline.of(customers).save()
  if text.size >= 10_000 { panic("a baseline grew with its records") }
  if not text.contains("Oslo") or text.contains("hidden") or text.contains("user") {
    panic("a baseline has the wrong names")
  }
}

// Lined up, each of these tables would take 50 GB.
fn check_long_name() {
  names = List.filled_by(50_000, at => if at == 0 { "x".repeat(1_000_000) } else { "{at}" })
  keys = Baseline.load(Baseline.of([Set.of(names)]).save())
  if "{keys.compare([true])}".size > 5_000_000 { panic("a long path padded every row") }

  categories = Baseline.load(Baseline.of(names, Options { rare_below: 0.0 }).save())
  if "{categories.compare([true]).fields[0]}".size > 5_000_000 {
    panic("a long category padded every row")
  }
}

fn main() {
  check_wide()
  check_moved()
  check_rounded()
  check_deep()
  check_saved_size()
  check_long_name()
}
