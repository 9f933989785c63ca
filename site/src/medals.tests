test "a medal's share of the perfect score isn't rounded" {
  expect [25, 26, 38, 39, 50, 51].map(score => earned(score, 51))
    == [none, :bronze, :bronze, :silver, :silver, :gold]
  expect [35, 36, 53, 54].map(score => earned(score, 72)) == [none, :bronze, :bronze, :silver]
}
