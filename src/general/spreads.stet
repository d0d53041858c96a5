// Learns how far counts stray from their estimates. Riders travel in groups and estimates have
// errors of their own, so the variance is usually above a Poisson count's, and more so if it's
// large.

// Each class covers a factor of four in the mean, starting with those below 1/8.
const class_count = 12

// What a class assumes before it has seen anything, and how many trips' worth of evidence that is.
const prior_spread: F32 = 1.25
const prior_mass: F32 = 16.0

// How much of the evidence is carried over from one table to the next. It's little, since the next
// may have a much better lender.
const carried: F32 = 0.0625

data Evidence { squared_error: F32 = 0.0, mass: F32 = 0.0 }

pub type Spreads { classes: [Evidence; class_count] = [Evidence {}; class_count] }

pub fn Spreads.new() -> Spreads { Spreads {} }

inline fn class_of(mean: F32) -> Int { ((Int(mean.bits()) >> 24) - 61).clamp(0, class_count - 1) }

// Returns the expected variance, divided by the mean.
pub inline fn Spreads.at(self, mean: F32) -> F32 {
  seen = @classes[class_of(mean)]
  (seen.squared_error + prior_spread * prior_mass) / (seen.mass + prior_mass)
}

pub inline fn Spreads.learn(edit self, mean: F32, count: Int) {
  edit seen = @classes[class_of(mean)]
  error = F32(count) - mean
  seen.squared_error += error * error

  // With the mean alone, an estimate that's far too low would pass for a huge spread.
  seen.mass += 0.5 * (mean + F32(count))
}

pub fn Spreads.fade(edit self) {
  for edit seen in @classes {
    seen.squared_error *= carried
    seen.mass *= carried
  }
}

test "it learns a spread for each size of count" {
  var spreads = Spreads.new()
  for _ in 0..50 {
    for count in [70, 130] { spreads.learn(100.0, count) }
  }

  expect (spreads.at(100.0) - 9.0).abs() < 0.1
  expect spreads.at(1.0) == prior_spread
}
