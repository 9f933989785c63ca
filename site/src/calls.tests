test "a call is read whatever its case, spaces and hyphens" {
  typed = each("ing", "ING", " Ing ", "-ing")
  expect Call.parse(:ending, typed) == Call { part: :ending, letters: "ING" }
}

test "a call is from one to five plain letters" {
  expect Call.parse(:ending, each("a", "ought")) is not none
  expect Call.parse(:ending, each("", " ", "-", "aights", "a b", "b4", "é")) is none
}
