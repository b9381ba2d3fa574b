#!/bin/sh
# Writes programs whose keys hold a skipped field, and checks that each is refused when it's built.

mkdir -p tmp/skipped_keys
status=0

# Takes an expression to print.
expect_refused() {
  cat > tmp/skipped_keys/main.stet <<END
import json { Json }
import stability { Baseline, Profiled, profile }

data Person { role: Text, ssn: Text }
Person is Profiled { skip ssn }
data Deed { owners: Set<Person> }

// Each of these holds a value in another way.
data Plain<T> { first: Int = 0, held: T }
data Lined<T> { first: Int = 0, held: T }
data Borrowing { held: read Person }
data Slicing { held: [Person] }
data Chain { next: Box<Chain>? = none, held: Person }
type Case<T> = nobody | one(Int, T)
type Other<T> = distinct T
type LinedCase = nobody | one(Person)
type LinedOther = distinct Person
type Buyer = Person where it.role == "buyer"
type Lent<T> { held: T }
type Hidden { held: Person }
type Opaque { n: Int }
data Formatted { first: Int = 0, held: Person? }
data Refined { first: Int where it >= 0 = 0, held: Person where it.role == "buyer" }
data Unprofiled { first: Opaque, held: Person }

Lined<T: Profiled> is Profiled
Formatted is Json { skip held }
Formatted is Profiled
LinedCase is Profiled
LinedOther is Profiled
Lent<T: Profiled> is Profiled { may read }
Lent<T: Shown> is Shown { fn text(self) -> Text { "{@held}" } }
Hidden is Shown { fn text(self) -> Text { "{@held}" } }
Opaque is Shown { fn text(self) -> Text { "{@n}" } }

Hidden is StandIn {
  fn stand_in(self) -> Map<Int, Person> { Map.of_pairs([(0, @held)]) }
  fn from_stand_in(take _held: Map<Int, Person>) -> Hidden? { none }
}

const buyer = Person { role: "buyer", ssn: "078-05-1120" }
const deeds = [Deed { owners: Set.of([buyer]) }]

fn main() {
  people = [buyer]
  shown = $1
  Console.print("{shown}")
}
END
  output=$(stet run tmp/skipped_keys/main.stet 2>&1)
  case $?:$output in
    0:* | *078-05-1120*) ;;
    *"can't be profiled, since its path would show the skipped field"*.ssn*) return ;;
  esac

  printf 'not refused as it should be: %s\n%s\n' "$1" "$output"
  status=1
}

expect_refused 'profile(deeds, deeds)'
expect_refused 'Baseline.of(deeds).save()'
expect_refused 'Baseline.of([true]).compare(deeds)'
expect_refused 'Baseline.of([Map.of_pairs([((1, buyer), 100)])]).save()'

# However the key holds the record.
while read -r key; do
  expect_refused "Baseline.of([Set.of([$key])]).save()"
  expect_refused "Baseline.of([Map.of_pairs([($key, 1)])]).save()"
done <<'END'
buyer
(1, some(buyer))
[buyer]
[buyer].list()
Box.of(buyer)
Frozen.of(buyer)
Plain { held: buyer }
Lined { held: buyer }
Borrowing { held: people[0] }
Slicing { held: people[..] }
Chain { held: buyer }
Case<Person>.one(1, buyer)
Other<Person>(buyer)
LinedCase.one(buyer)
LinedOther(buyer)
Buyer(buyer)
Refined { held: buyer }
Formatted { held: buyer }
Lent { held: buyer }
Hidden { held: buyer }
Unprofiled { first: Opaque { n: 1 }, held: buyer }
Lent { held: Case<List<Person>>.one(1, [buyer]) }
Lent { held: Hidden { held: buyer } }
((1, 1), (1, buyer))
(Box.of(1), Box.of(buyer))
(Plain { held: [1] }, Plain { held: [buyer] })
Plain { held: Lent { held: Plain { held: Box.of(buyer) } } }
END

# Wherever the Set is, and even if no record reaches it.
while read -r record; do
  expect_refused "Baseline.of([$record]).save()"
done <<'END'
Set<Person>()
List<Deed>()
Map.of_pairs([(1, deeds[0])])
Case<Deed>.nobody
END

rm -r tmp/skipped_keys
exit $status
