// Arithmetic for the fast coders, which work on 16 numbers at a time.
//
// The approximations here are part of the archive's format. They're built from operations that give
// the same bits on every machine.

pub const width = 16

pub type Floats = [F32; width]

pub const zeros: Floats = [0.0; width]

// These take one instruction, where `min` and `max` take three to deal with NaNs.
pub inline fn lesser(a: F32, b: F32) -> F32 {
  if a < b { a } else { b }
}

pub inline fn greater(a: F32, b: F32) -> F32 {
  if a > b { a } else { b }
}

// From here to twice as much, a float's bits count up by one for each whole number.
const unit_spacing: F32 = 8_388_608.0

// Returns a count as an integer. It has to be below 2^23, as a compact table's counts all are.
pub inline fn whole(count: F32) -> u32 { (count + unit_spacing).bits() - unit_spacing.bits() }

// Returns 1 / x to within 6%, for a positive x.
pub inline fn rough_reciprocal(x: F32) -> F32 { F32.from_bits(u32(0x7ef3_11c3) -% x.bits()) }

// Returns 1 / x to within 0.2%, for a positive x.
pub inline fn reciprocal(x: F32) -> F32 {
  guess = rough_reciprocal(x)
  guess * (-x).mul_add(guess, 2.0013)
}

// Returns 1 / sqrt(x) to within 0.1%, for a positive x.
pub inline fn reciprocal_root(x: F32) -> F32 {
  guess = first_guess(x)
  guess * correction(x * guess, guess)
}

// Returns sqrt(x) to within 0.1%, for a positive x.
pub inline fn root(x: F32) -> F32 {
  guess = first_guess(x)
  x * guess * correction(x * guess, guess)
}

inline fn first_guess(x: F32) -> F32 { F32.from_bits(u32(0x5f1f_fff9) -% (x.bits() >> 1)) }

// One step of Newton's method.
inline fn correction(rough_root: F32, guess: F32) -> F32 {
  (rough_root * guess).mul_add(-0.70395225, 1.6819141)
}

test "the approximations are as close as they say" {
  var x: F32 = 1e-9
  while x < 1e15 {
    expect (reciprocal(x) * x).is_near(1.0, 0.002)
    expect (reciprocal_root(x) * x.sqrt()).is_near(1.0, 0.001)
    expect (root(x) / x.sqrt()).is_near(1.0, 0.001)
    expect (rough_reciprocal(x) * x).is_near(1.0, 0.06)
    x *= 1.01
  }
}

// The prover can't follow a float's bits, so this tries every count.
test "a count is the same as an integer" {
  expect every count in u32(0)..1 << 23 {
    whole(F32(count)) == count and F32(count) + 1.0 == F32(count + 1)
  }
}
