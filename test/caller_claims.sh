#!/bin/sh
# Proves a separate program's claims about `profile`. A program that imports the package proves some
# of its claims afresh, so they can hold here and still be out of a caller's reach.

set -e
package=$(pwd)
project=$(mktemp -d)
trap 'rm -rf "$project"' EXIT
cd "$project"
stet new . tool empty > /dev/null
stet add "$package" local/stability > /dev/null

cat > src/main.stet <<'END'
import local/stability { Baseline, Report }

data Visit { age: Int, city: Text }

fn drift(reference: [Visit], current: [Visit]) -> Report {
  claim succeeds == (not reference.is_empty() and not current.is_empty())
  claim if succeeds {
    result.sizes.reference == reference.size and result.sizes.current == current.size
  }

  claim if succeeds and identical(reference, current) {
    every field in result.fields { field.psi == 0.0 }
  }

  stability.profile(reference, current)
}

// The prover can't follow the walk through this, so no claim of the package's may need it to.
data Chain { weight: Int, next: Box<Chain>? }

fn main() {
  visits = [Visit { age: 30, city: "Oslo" }]
  Console.print("{drift(visits, visits)}")

  chains = [Chain { weight: 1, next: none }]
  Console.print("{stability.profile(chains, chains, normalize: (_, raw) => raw.upper_ascii())}")
  Console.print("{Baseline.load(Baseline.of(chains).save()).compare(chains)}")
}
END

stet prove --thorough
