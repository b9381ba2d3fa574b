import stability { profile }
import ./helpers { bins_of, profile_both_ways, ranking_of }

type Plan = free | paid
data Signup { country: Text, referrer: Text = "Ad", plan: Plan = :paid }

fn signups(countries: List<Text>) -> List<Signup> { countries.map(country => Signup { country }) }

fn tidy(path: Str, raw: Str) -> Text? {
  if path != "country" { return raw }
  if raw == "n/a" { none } else { raw.trim().upper_ascii() }
}

test "spellings are merged in the fields that the normalizer chooses" {
  report = profile(signups(["no", " NO"]), signups(["No", "NO"]), normalize: tidy)
  expect bins_of(report, "country") == "'NO' 2/2"
  expect bins_of(report, "referrer") == "'Ad' 2/2"
}

test "the normalizer goes by the path, through a baseline too" {
  reference = [Signup { country: "no" }, Signup { country: "NO" }]
  current = [Signup { country: "No", referrer: "ad" }, Signup { country: "no" }]
  report = profile_both_ways(reference, current, normalize: tidy)
  expect bins_of(report, "country") == "'NO' 2/2"
  expect bins_of(report, "referrer") == "'Ad' 2/1, other 0/1"
  expect ranking_of(report)
    == ["referrer 0.5199 1 never seen before", "country 0.0000", "plan 0.0000"]
}

test "a text with no category is missing" {
  report = profile(signups(["no", "n/a"]), signups(["n/a"]), normalize: tidy)
  expect bins_of(report, "country") == "'NO' 1/0, missing 1/1"
}

test "a category is only rare if all its spellings together are" {
  batch = signups(["no", "No", "NO", "se"])
  report = profile(batch, batch, stability.Options { rare_below: 0.5 }, tidy)
  expect bins_of(report, "country") == "'NO' 3/3, other 1/1"
}

test "a closure can read a table, and never gets a variant's cases" {
  regions = Map.of_pairs([("no", "north"), ("se", "north")])
  report =
    profile(signups(["no"]), signups(["se"]), normalize: (_, raw) => Text(try regions.get(raw)))
  expect bins_of(report, "country") == "'north' 1/1"
  expect bins_of(report, "referrer") == "missing 1/1"
  expect bins_of(report, "plan") == "'paid' 1/1"
}

test "the same batch scores zero even if the normalizer's answers vary" {
  batch = signups(["no", "se", "no", "dk"])
  report = profile(batch, batch, normalize: (_, _) => "{Random.below(1000)}")
  expect report.fields.all(field => field.psi == 0.0)
}

test "with no normalizer, each spelling is a category" {
  batch = signups(["no", "NO", " no "])
  expect bins_of(profile(batch, batch), "country") == "' no ' 1/1, 'NO' 1/1, 'no' 1/1"
}

data Mixed { borrowed: Str, letter: Char, flag: Bool, names: Map<Text, Text>, tags: Set<Text> }

test "the normalizer gets texts, and not Chars, Bools, keys or members" {
  names = Map.of_pairs([(Text("key"), Text("value"))])
  batch = [Mixed { borrowed: "text", letter: 'x', flag: true, names, tags: Set.of(["tag"]) }]
  report = profile(batch, batch, normalize: (path, raw) => "{raw} at {path}")
  expect bins_of(report, "borrowed") == "'text at borrowed' 1/1"
  expect bins_of(report, "names[key]") == "'value at names[key]' 1/1"
  expect bins_of(report, "letter") == "'x' 1/1"
  expect bins_of(report, "flag") == "'true' 1/1"
  expect bins_of(report, "tags[tag]") == "'present' 1/1"
}

port Atlas {
  look_up(path: Str, raw: Str) readonly -> Text?
}

type PlainAtlas {}

PlainAtlas is Atlas {
  fn look_up(self, _path: Str, raw: Str) -> Text? {
    if raw == "n/a" { none } else { raw }
  }
}

test "the normalizer is asked once for each different text of a field" with Atlas = PlainAtlas {} {
  _ = profile(
    signups(["no", "n/a", "no", "n/a"]),
    signups(["no", "Ad", "Ad", "n/a"]),
    normalize: (path, raw) => Atlas.look_up(path, raw),
  )
  expect Atlas.look_up.calls.map(call => "{call.args.path} {call.args.raw}").sorted()
    == ["country Ad", "country n/a", "country no", "referrer Ad"]
}
