# stability

A Stet package that compares two batches of records, and says which fields have drifted.
