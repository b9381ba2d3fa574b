// Finds what changed between two quarters of made-up loan applications.
//
// Give it a number to choose how many applications each quarter has.

import random { Rng }
import stability { Profiled }

type Usd = Decimal(2)
type Months = Int where 6 <= it <= 60
type Channel = branch | web | broker(fee: Usd)

data Address { country: Text, years_there: F64 }

data Application {
  id: Int,
  age: Int,
  income: Usd?,
  term: Months,
  address: Address,
  channel: Channel,
  debts: List<Usd>,
}

Application is Profiled {
  skip id
  age as stability.between(18, 120)
}

// This quarter, a new form lets people leave out their income, writes 999 for an unknown age, and
// writes countries in lower case. The firm has also opened in Finland.
fn application(edit rng: Rng, id: Int, is_this_quarter: Bool) -> Application {
  countries: List<Text> = if is_this_quarter {
    ["no", "no", "se", "dk", "fi"]
  } else {
    ["NO", "NO", "SE", "DK"]
  }

  is_age_unknown = is_this_quarter and rng.below(50) == 0
  percent_without_income = if is_this_quarter { 25 } else { 5 }
  has_income = rng.below(100) >= percent_without_income
  Application {
    id,
    age: if is_age_unknown { 999 } else { 18 + rng.below(30) + rng.below(30) },
    income: if has_income { Usd(20_000 + rng.below(80_000)) } else { none },
    term: 12 * (1 + rng.below(5)),
    address: Address {
      country: countries[rng.below(countries.size)],
      years_there: 20.0 * rng.float(),
    },
    channel: match rng.below(4) {
      0 => :branch
      1 => :broker(Usd(100 + rng.below(400)))
      else => :web
    },
    debts: List.filled_by(rng.below(3), _ => Usd(rng.below(10_000))),
  }
}

fn compare_quarters(count: Size) -> stability.Report {
  var rng = random.new(1)
  last_quarter = List.filled_by(count, id => application(edit rng, id, false))
  this_quarter = List.filled_by(count, id => application(edit rng, count + id, true))

  stability.profile(last_quarter, this_quarter, normalize: (_, raw) => raw.upper_ascii())
}

fn main() -> u8 {
  count = match Env.args() {
    [] => 5000
    [word] if word.to_int() is some(number) and Size.of(number) is some(size) => size
    else => {
      Log.line("usage: demo [APPLICATIONS]")
      return 2
    }
  }

  report = compare_quarters(count)
  Console.print("{report}")
  for field in report.fields {
    if field.psi >= 0.1 or field.violations() > 0 { Console.print("\n{field}") }
  }

  0
}
