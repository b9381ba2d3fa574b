// Lays out profiles as plain-text tables. Categories and map keys come from the data, so every cell
// goes through `format_table`, which replaces control characters.

import unicode
import ./bins { BinKind }
import ./fields { Field }

// One line for each field, in the order given.
pub fn ranking(ranked: [Field]) -> Text {
  var rows: List<List<Text>> = [["field", "psi", "notes"]]
  for field in ranked {
    rows.push([field.path, field.psi.to_fixed(4), notes(field).join("; ")])
  }

  table_of(rows, [:left, :right])
}

// What the index alone wouldn't tell the reader.
fn notes(field: Field) -> List<Text> {
  var found = List<Text>()
  if field.violations() > 0 {
    found.push(field.violations().with_noun("violation", "violations"))
  }

  // The numbers that differ from a constant are noted below, as beyond the reference.
  has_constant = field.bins.any(bin => bin.kind is :constant(_))
  for bin in field.bins {
    if bin.reference > 0 { continue }
    if bin.kind is :other and not has_constant { found.push("{bin.current} never seen before") }
    if bin.kind is :missing { found.push("{bin.current} newly missing") }
  }

  if field.beyond_reference > 0 { found.push("{field.beyond_reference} beyond the reference") }
  found
}

// A heading, and then one line for each of the field's bins.
pub fn breakdown(field: Field) -> Text {
  var heading: List<Text> = [field.path, "psi {field.psi.to_fixed(4)}"]
  heading.append(field.ranges.map(range => "{range}"))

  var rows: List<List<Text>> = [["bin", "reference", "", "current", "", "term"]]
  for bin in field.bins {
    rows.push([
      label(bin.kind),
      "{bin.reference}",
      percent(bin.reference, field.sizes.reference),
      "{bin.current}",
      percent(bin.current, field.sizes.current),
      field.term(bin).to_fixed(4),
    ])
  }

  "{table_of([heading], [])}\n{table_of(rows, [:left, :right, :right, :right, :right, :right])}"
}

// A category is quoted, so that one that's named "other" or "missing" isn't mistaken for that bin.
fn label(kind: BinKind) -> Text {
  match kind {
    :numbers(none, none) => "any number"
    :numbers(none, some(up_to)) => "<= {up_to}"
    :numbers(some(above), none) => "> {above}"
    :numbers(some(above), some(up_to)) => "({above}, {up_to}]"
    :constant(number) => "= {number}"
    :category(name) => "\"{name}\""
    :other => "other"
    :missing => "missing"
    :violations => "violations"
  }
}

fn percent(count: Int, size: Int) -> Text { "{(100.0 * F64(count) / F64(size)).to_fixed(1)}%" }

const max_aligned_bytes = 100_000_000

fn table_of(rows: [List<Text>], alignments: [unicode.Align]) -> Text {
  // Every row is padded to the longest path or category, so a loaded text of a few megabytes could
  // make a table that fills the memory.
  longest = rows.map(row => row[0].size).max() else 0
  if i128(longest) * rows.size <= max_aligned_bytes { return aligned(rows, alignments) }
  rows.chunks(1).map(row => aligned(row, alignments)).join("\n")
}

fn aligned(rows: [List<Text>], alignments: [unicode.Align]) -> Text {
  unicode.format_table(rows, alignments).trim_suffix("\n")
}
