#!/bin/sh
# Writes programs whose keys hold a skipped field, and checks that each is refused when it's built.

mkdir -p tmp/skipped_keys
status=0

# Takes an expression to print.
expect_refused() {
  cat > tmp/skipped_keys/main.stet <<END
import stability { Baseline, Profiled, profile }

data Person { role: Text, ssn: Text }
Person is Profiled { skip ssn }
data Deed { owners: Set<Person> }

const buyer = Person { role: "buyer", ssn: "078-05-1120" }
const deeds = [Deed { owners: Set.of([buyer]) }]

fn main() {
  shown = $1
  Console.print("{shown}")
}
END
  output=$(stet run tmp/skipped_keys/main.stet 2>&1)
  case $?:$output in
    0:* | *078-05-1120*) ;;
    *"can't be profiled, since its path would show the skipped field"*.ssn*) return ;;
  esac

  printf 'not refused as it should be: %s\n%s\n' "$1" "$output"
  status=1
}

expect_refused 'profile(deeds, deeds)'
expect_refused 'Baseline.of(deeds).save()'
expect_refused 'Baseline.of([true]).compare(deeds)'
expect_refused 'Baseline.of([Map.of_pairs([((1, buyer), 100)])]).save()'

exit $status
