// Scores, in fixed point.
//
// The package has to know when two scores tie, and floats would break ties by the order in which
// they were added up. So a score is an integer, and only the logarithm of a prime is ever rounded.
// That makes ln(a * b) exactly ln(a) + ln(b), so likelihoods that are equal get equal scores.

// A natural logarithm, times 2^48.
pub type Score = i128

const fraction_bits = 48

pub const one: Score = i128(1) << fraction_bits

const small_logs: List<Score> = List.filled_by(4095, at => ln_by_factors(at + 1))

// The result is even, so that BIC's half of it is exact.
pub fn ln(n: Int) -> Score {
  require n >= 1

  if n <= small_logs.size { small_logs[n - 1] } else { ln_by_factors(n) }
}

fn ln_by_factors(n: Int) -> Score {
  var total: Score = 0, rest = n, factor = 2
  while factor * factor <= rest {
    if rest % factor == 0 {
      total += ln_of_prime(factor)
      rest /= factor
    } else {
      factor += 1
    }
  }

  if rest > 1 { total + ln_of_prime(rest) } else { total }
}

fn ln_of_prime(prime: Int) -> Score {
  2 * (from_float(F64(prime).ln() / 2.0) else panic("the logarithm of an Int is below 44"))
}

// Returns none unless the number's whole part fits in an Int.
pub fn from_float(number: F64) -> Score? {
  whole = try number.floor().to_int()
  fraction = try (number - number.floor()).ldexp(fraction_bits).round().to_int()
  i128(whole) * one + fraction
}

pub fn to_float(score: Score) -> F64 { F64(score).ldexp(-fraction_bits) }

test "the logarithm of a product is exactly the sum of the logarithms" (a: u16, b: u16) {
  (x, y) = (Int(a) + 1, Int(b) + 1)
  expect ln(x * y) == ln(x) + ln(y)
  expect (to_float(ln(x * y)) - F64(x * y).ln()).abs() < 1e-12
  expect ln(x) % 2 == 0
}

// The proofs of the best score and the unsettled links take this as a condition, `logs_rise_to`.
test "the logarithm rises at every step up to a million" {
  set_time_limit(120s)
  var previous = ln(1)
  for n in 2..=1_000_000 {
    next = ln(n)
    expect previous < next
    previous = next
  }
}

test "the logarithm rises at random steps up to four billion" (n: u32) {
  expect ln(Int(n) + 1) < ln(Int(n) + 2)
}

expect ln(1) == 0 and ln(4096) == 12 * ln(2) and ln(4095) == ln(63) + ln(65)
expect from_float(2.5) == one * 5 / 2 and to_float(-one / 4) == -0.25
expect from_float(each(F64.nan(), F64.infinity(), 1e19)) is none
