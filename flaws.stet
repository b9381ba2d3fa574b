// The ways in which a saved field can say what no reference batch could give.

pub table Flaw      | reason: Str {
  wrong_total       | "its counts don't add up"
  empty_bin         | "a bin has no reference record"
  wrong_bin_count   | "its edges don't match its bins"
  not_rising        | "its edges don't rise from its smallest number to its largest"
  not_quantiles     | "its edges can't be quantiles, given its counts and max_bins"
  repeated_category | "a category is repeated"
  wrongly_pooled    | "its categories don't agree with rare_below"
}
