import stability { Baseline, Options, Profiled, Report }

pub fn paths(report: Report) -> List<Text> { report.fields.map(field => field.path).sorted() }

// A field's bins on one line, each as what it holds and its two counts.
pub fn bins_of(report: Report, path: Str) -> Text {
  field = report.field(path) else panic("there's no field {path}")
  field.bins.map(bin => "{label(bin.kind)} {bin.reference}/{bin.current}").join(", ")
}

fn label(kind: stability.BinKind) -> Text {
  match kind {
    :numbers(_, some(up_to)) => "to {up_to}"
    :numbers(_, none) => "rest"
    :constant(number) => "= {number}"
    :category(name) => "'{name}'"
    :other => "other"
    :missing => "missing"
    :violations => "violations"
  }
}

// Makes a baseline, and saves and loads it.
pub fn baseline_of<R: Profiled>(
  reference: [R],
  options: Options = Options {},
  normalize: readonly fn(path: Str, raw: Str) -> Text? = stability.as_written,
) -> Baseline {
  made = Baseline.of(reference, options, normalize)
  text = made.save()
  loaded = Baseline.load(text) catch e { panic("{e}") }
  expect loaded.save() == text
  loaded
}

// Profiles the batches directly, and checks that a saved baseline gives the same report.
pub fn profile_both_ways<R: Profiled>(
  reference: [R],
  current: [R],
  options: Options = Options {},
  normalize: readonly fn(path: Str, raw: Str) -> Text? = stability.as_written,
) -> Report {
  report = stability.profile(reference, current, options, normalize)
  expect baseline_of(reference, options, normalize).compare(current, normalize) == report
  report
}

// A field's ranges on one line.
pub fn ranges_of(report: Report, path: Str) -> Text {
  field = report.field(path) else panic("there's no field {path}")
  field.ranges.map(range => "{range}").join(", ")
}

// A report's lines without their heading, and with one space between words.
pub fn ranking_of(report: Report) -> List<Text> {
  "{report}".lines()[1..].map(line => line.words().list().join(" "))
}
