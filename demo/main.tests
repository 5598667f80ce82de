test "the report gives each answer, or says why there's none" {
  expect report(careful_sums.summarize([1e300, 3.0, -1e300])) == """
    count                3
    total                3
    mean                 1
    population variance  none, since the answer is too large
    sample variance      none, since the answer is too large
    """
}

test "words are read as numbers" {
  expect parse("-1e100") == -1e100
  expect parse("nan").is_nan()
  expect parse("seven") fails Unreadable { word: "seven" }
}
