// Range-codes numbers that there's no forecast for.

import ./day { Trips, max_trips }
import ./range_coder { Decoder, Share, Sink, max_total }

// Writes a number in `0..=most`, where all are about equally likely, highest digits first.
pub fn write_uniform<S: Sink>(number: Trips, most: Trips, edit sink: S) {
  require number <= most

  var rest = number, limit = most
  while limit > 0 {
    unit = digit_unit(limit)
    digit = rest / unit
    sink.put(Share { start: digit, end: digit + 1, total: limit / unit + 1 })
    rest -= digit * unit
    limit = min(limit - digit * unit, unit - 1)
  }
}

pub fn read_uniform(most: Trips, edit decoder: Decoder) -> Trips {
  claim if succeeds { result <= most }

  var number = 0, limit = most
  while limit > 0 {
    invariant 0 <= limit and number + limit <= most

    unit = digit_unit(limit)
    total = limit / unit + 1
    digit = decoder.peek(total)
    decoder.advance(Share { start: digit, end: digit + 1, total })
    number += digit * unit
    limit = min(limit - digit * unit, unit - 1)
  }

  number
}

// Returns the smallest unit in which a number up to `limit` can be counted in one coding step.
fn digit_unit(limit: Trips) -> Int { limit / max_total + 1 }

// Writes a number that there's no forecast for: how many bits it has, and then those bits.
pub fn write_number<S: Sink>(number: Trips, edit sink: S) {
  write_uniform(number.bit_width(), max_trips.bit_width(), edit sink)
  write_uniform(number, largest_of_width(number.bit_width()), edit sink)
}

pub fn read_number(edit decoder: Decoder) -> Trips {
  width = read_uniform(max_trips.bit_width(), edit decoder)
  read_uniform(largest_of_width(width), edit decoder)
}

fn largest_of_width(width: Int) -> Trips { min((1 << width) - 1, max_trips) }
