// The ways in which a saved field can say what no reference batch could give.

pub table Flaw        | reason: Str {
  wrong_total         | "its counts don't add up"
  empty_bin           | "a bin has no reference record"
  wrong_bin_count     | "its edges don't match its bins"
  not_rising          | "its edges don't rise from its smallest number to its largest"
  not_quantiles       | "its edges can't be quantiles, given its counts and max_bins"
  repeated_category   | "a category is repeated"
  wrongly_pooled      | "its categories don't agree with rare_below"
  repeated_path       | "it's repeated"
  unsuitable_range    | "its range doesn't suit it"
  wrong_kind          | "it has a number that isn't of its kind, or isn't written as one prints"
  out_of_range        | "it has a number that's outside its ranges"
  no_limit_to_violate | "it has violations, but its ranges allow every number"
}
