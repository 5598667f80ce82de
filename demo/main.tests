test "the report gives each answer, or says why there's none" {
  expect report(careful_sums.summarize([1e300, 3.0, -1e300])) == """
    count                          3
    total                          3
    mean                           1
    population variance            none, since the answer is too large
    sample variance                none, since the answer is too large
    population standard deviation  8.164965809277261e+299
    sample standard deviation      1e+300
    """
}

test "the report ends with the two standard deviations" {
  expect report(careful_sums.summarize([2.0, 4.0, 4.0, 4.0, 5.0, 5.0, 7.0, 9.0])) == """
    count                          8
    total                          40
    mean                           5
    population variance            4
    sample variance                4.571428571428571
    population standard deviation  2
    sample standard deviation      2.138089935299395
    """
}

test "the report says why one number has no sample's answers" {
  expect report(careful_sums.summarize([7.0])) == """
    count                          1
    total                          7
    mean                           7
    population variance            0
    sample variance                none, since a sample needs at least two numbers
    population standard deviation  0
    sample standard deviation      none, since a sample needs at least two numbers
    """
}

test "the report of no numbers has only a count and a total" {
  expect report(careful_sums.summarize([])) == """
    count                          0
    total                          0
    mean                           none, since there are no numbers
    population variance            none, since there are no numbers
    sample variance                none, since there are no numbers
    population standard deviation  none, since there are no numbers
    sample standard deviation      none, since there are no numbers
    """
}

test "words are read as numbers" {
  expect parse("-1e100") == -1e100
  expect parse("nan").is_nan()
  expect parse("seven") fails Unreadable { word: "seven" }
}
