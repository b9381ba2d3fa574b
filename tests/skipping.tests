// Checks that a skipped field shows nowhere. test/skipped_keys.sh has the types that are refused.

import stability { Baseline, Profiled, profile }
import ./helpers { paths, profile_both_ways }

data Person { role: Text, ssn: Text }
Person is Profiled { skip ssn }

const buyer = Person { role: "buyer", ssn: "078-05-1120" }

data Deed { owners: Set<Person>, shares: Map<(Int, Person), Int>, price: Int }
Deed is Profiled { skip owners, shares }

test "a Set or a Map that's itself skipped may have such keys" {
  deeds = [Deed { owners: Set.of([buyer]), shares: Map.of_pairs([((1, buyer), 100)]), price: 5 }]
  expect paths(profile_both_ways(deeds, deeds)) == ["price"]
}

data Sale { listed: List<Person>, named: Map<Text, Person> }

test "a list's items and a Map's values may have a skipped field" {
  sales = [Sale { listed: [buyer], named: Map.of_pairs([(Text("first"), buyer)]) }]
  expect paths(profile(sales, sales))
    == ["listed.size", "listed[0].role", "named.size", "named[first].role"]
  expect not Baseline.of(sales).save().contains(each("ssn", buyer.ssn))
}

data Seat { row: Int, holder: Opaque? }
data Lined { n: Int }
type Opaque { n: Int }
type Tree = leaf | fork(Tree, Tree)

Lined is Profiled { n as stability.at_least(0) }

Opaque is Shown {
  fn text(self) -> Text { "#{@n}" }
}

fn path_of<K: Key + Copy + Shown + stability.Searchable>(member: K) -> Text {
  batch = [Set.of([member])]
  paths(profile(batch, batch))[0]
}

test "a key with no skipped field is accepted, even if it couldn't be profiled itself" {
  expect path_of(Opaque { n: 1 }) == "[#1]"
  expect path_of(Seat { row: 1, holder: Opaque { n: 2 } }) == "[Seat \{ row: 1, holder: some(#2) }]"
  expect path_of(Lined { n: 1 }) == "[Lined \{ n: 1 }]"
  expect path_of(Tree.fork(:leaf, :leaf)) == "[fork(leaf, leaf)]"
}

type Party = nobody | person(Person) | pair(Person, Box<Person>)

data File {
  person: Person,
  spare: Person?,
  party: Party,
  row: [Frozen<Person>; 1],
  list: List<(Int, Person)>,
  queue: Deque<Person>,
  map: Map<Text, Person>,
}

fn file(person: Person) -> File {
  var queue = Deque<Person>()
  queue.push_back(person)
  File {
    person,
    spare: person,
    party: :pair(person, Box.of(person)),
    row: [Frozen.of(person)],
    list: [(1, person)],
    queue,
    map: Map.of_pairs([(person.role, person)]),
  }
}

type People = List<Person> where 1 <= it.size <= 5

test "a skipped field makes no difference to a report or a saved text" (people: People, ssn: Text) {
  files = people.map(file)
  others = people.map(person => file(Person { ..person, ssn }))
  expect profile(files, others) == profile(others, others)
  expect Baseline.of(files).save() == Baseline.of(others).save()
}
