import stability { profile }
import ./helpers { bins_of }

type Plan = free | paid
data Signup { country: Text, referrer: Text = "Ad", plan: Plan = :paid }

fn signups(countries: List<Text>) -> List<Signup> { countries.map(country => Signup { country }) }

fn tidy(path: Str, raw: Str) -> Text? {
  if path != "country" { return raw }
  if raw == "n/a" { none } else { raw.trim().upper_ascii() }
}

test "spellings are merged in the fields that the normalizer chooses" {
  report = profile(signups(["no", " NO"]), signups(["No", "NO"]), normalize: tidy)
  expect bins_of(report, "country") == "'NO' 2/2"
  expect bins_of(report, "referrer") == "'Ad' 2/2"
}

test "a text with no category is missing" {
  report = profile(signups(["no", "n/a"]), signups(["n/a"]), normalize: tidy)
  expect bins_of(report, "country") == "'NO' 1/0, missing 1/1"
}

test "a category is only rare if all its spellings together are" {
  batch = signups(["no", "No", "NO", "se"])
  report = profile(batch, batch, stability.Options { rare_below: 0.5 }, tidy)
  expect bins_of(report, "country") == "'NO' 3/3, other 1/1"
}

test "a closure can read a table, and never gets a variant's cases" {
  regions = Map.of_pairs([("no", "north"), ("se", "north")])
  report =
    profile(signups(["no"]), signups(["se"]), normalize: (_, raw) => Text(try regions.get(raw)))
  expect bins_of(report, "country") == "'north' 1/1"
  expect bins_of(report, "referrer") == "missing 1/1"
  expect bins_of(report, "plan") == "'paid' 1/1"
}

test "the same batch scores zero even if the normalizer's answers vary" {
  batch = signups(["no", "se", "no", "dk"])
  report = profile(batch, batch, normalize: (_, _) => "{Random.below(1000)}")
  expect report.fields.all(field => field.psi == 0.0)
}
