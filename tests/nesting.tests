// Profiles types that contain themselves, which can only be followed as deep as the data goes.

import stability { profile }
import ./helpers { paths }

type Retries = distinct Box<Retries>?
data Job { size: Int, retries: Retries }

test "a distinct type that contains itself doesn't keep the other fields from being profiled" {
  batch = [Job { size: 1, retries: Retries(none) }]
  expect paths(profile(batch, batch)) == ["size"]
}
