// Compares two batches of records, and says which of their fields have drifted.

pub module
