test "a call is read whatever its case and the spaces round it, with or without its hyphen" {
  typed = each("ing", "ING", " Ing ", "-ing")
  expect Call.parse(:ending, typed) == Call { part: :ending, letters: "ING" }
}

test "a call is from one to five plain letters" {
  expect Call.parse(:ending, each("a", "ought")) is not none
  expect Call.parse(:ending, each("", " ", "-", "aights", "a b", "b4", "é")) is none
}

test "a hyphen is read only where the partner's call would go" {
  expect Call.parse(:beginning, " strai- ") == Call { part: :beginning, letters: "STRAI" }
  expect Call.parse(:beginning, each("-b", "b--", "-b-", "b-and", "b -", "-", "--")) is none
  expect Call.parse(:ending, each("b-", "--b", "-b-", "b-and", "- b", "-", "--")) is none
}
