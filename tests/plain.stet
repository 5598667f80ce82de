// The plain compensated loop that the package is compared with.

// This is Neumaier's version of Kahan summation.
pub fn total(numbers: [F64]) -> F64 {
  var sum = 0.0, correction = 0.0
  for number in numbers {
    next = sum + number
    correction += if sum.abs() >= number.abs() {
      (sum - next) + number
    } else {
      (number - next) + sum
    }

    sum = next
  }

  sum + correction
}
