// The math library's curves, each with the range that its answer is in.
//
// The prover can't see inside these four, so their answers are checked as the program runs. Callers
// are proved to pass only numbers for which a right answer passes the check.

pub type Share = F64 where 0.0 <= it <= 1.0

pub fn exp(x: F64) -> Share {
  require x <= 0.0

  checked(x.exp(), 0.0, 1.0)
}

pub fn ln(x: F64) -> F64 {
  require 1.0 <= x <= 1e21
  claim 0.0 <= result <= 50.0

  checked(x.ln(), 0.0, 50.0)
}

pub fn log10(x: F64) -> F64 {
  require 1.0 <= x <= 900.0
  claim 0.0 <= result <= 3.0

  checked(x.log10(), 0.0, 3.0)
}

pub fn pow(x: F64, exponent: Share) -> F64 {
  require 1.0 <= x <= 1e23
  claim 1.0 <= result <= 1e24

  checked(x.pow(exponent), 1.0, 1e24)
}

fn checked(answer: F64, low: F64, high: F64) -> F64 {
  claim low <= result <= high

  if not (low <= answer <= high) { library_is_wrong() }
  answer
}

pub fn library_is_wrong() -> never { panic("the math library gave an impossible answer") }
