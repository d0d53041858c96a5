// Codes a table's totals: its trips, a spread, the option that predicts them, and then the trips
// from each station and to each. The last station's are whatever is left, and take no step.

import ../compact { Totals, max_table_trips }
import ../lenders { Lender }
import ../range_coder { Corrupt }
import ../uniform { read_uniform, write_uniform }
import ./curve { least_mean }
import ./history { History, cheapest }
import ./lanes { Forecasts, Reader, Writer, shape_curves }
import ./meter { Meter }
import ./spread { Evidence, Spread }
import ./vectors { Floats, whole, width, zeros }

pub fn write(totals: Totals, options: [Lender?], history: History, edit writer: Writer) {
  subject = Subject(totals.trips, history)
  counts = joined(totals.origins, totals.destinations)
  means = options.map(option => subject.means(option, history))
  spread = subject.measure_spread(counts, means[min(1, means.size - 1)])
  chosen = cheapest(subject.costs(counts, means, spread))

  write_uniform(totals.trips - 1, max_table_trips - 1, edit writer.side)
  spread.write(edit writer.side)
  write_uniform(chosen, options.size - 1, edit writer.side)
  writer.write(subject.forecasts(means[chosen], spread), counts)
}

pub fn read(options: [Lender?], history: History, edit reader: Reader) -> (Totals, Lender?) {
  trips = read_uniform(max_table_trips - 1, edit reader.side) + 1
  spread = Spread.read(edit reader.side)
  option = options[read_uniform(options.size - 1, edit reader.side)]

  subject = Subject(trips, history)
  var counts = List.filled(subject.sizes.size, zeros)
  reader.read(subject.forecasts(subject.means(option, history), spread), edit counts)
  numbers = whole_numbers(counts)
  origins = with_last(numbers[..subject.coded / 2], trips)
  destinations = with_last(numbers[subject.coded / 2..subject.coded], trips)
  (Totals { trips, origins, destinations }, option)
}

// Puts both lists in vectors, without their last stations.
simd fn joined(origins: [u32], destinations: [u32]) -> List<Floats> {
  var numbers = List<u32>()
  numbers.reserve(origins.size + destinations.size + width)
  numbers.extend(origins[..origins.size - 1])
  numbers.extend(destinations[..destinations.size - 1])
  numbers.grow_to(numbers.size.round_up(width), 0)
  var vectors = List.filled(numbers.size / width, zeros)
  for at, edit vector in vectors {
    part = numbers.chunk(at, width)
    for lane in 0..width { vector[lane] = F32(part[lane]) }
  }

  vectors
}

simd fn whole_numbers(vectors: [Floats]) -> List<u32> {
  var numbers = List.filled(vectors.size * width, u32(0))
  for at, vector in vectors {
    edit part = numbers.chunk(at, width)
    for lane in 0..width { part[lane] = whole(vector[lane]) }
  }

  numbers
}

fn with_last(others: [u32], trips: Int) -> List<u32> {
  // So the rows and the columns always agree, even if they're read from damaged bytes.
  claim if succeeds { result.sum() == trips }

  others + [u32.of(trips - others.sum(total => Int(total))) else fail Corrupt {}]
}

// In trips, what each station is given before anything is known of it, and what its visits give an
// average one. A lender's totals are added to these.
const least_weight: F32 = 0.25
const visits_weight: F32 = 8.0

// What all the options share. `coded` is the number of totals, and `sizes` has their means when
// there's no lender.
data Subject { trips: F32, coded: Size, weight: F32, sizes: List<Floats> }

simd fn Subject.new(trips: Int, history: History) -> Subject {
  visits = history.visits
  stations = F32(visits.by_station.size)
  per_visit = visits_weight * stations / F32(visits.total + 1)
  weight = least_weight * stations + per_visit * F32(visits.total)
  var sizes = joined(visits.by_station, visits.by_station)
  for edit vector in sizes {
    for edit size in vector {
      size = (least_weight + per_visit * size) * (F32(trips) / weight)
    }
  }

  Subject { trips: F32(trips), coded: 2 * (visits.by_station.size - 1), weight, sizes }
}

simd fn Subject.means(self, option: Lender?, history: History) -> List<Floats> {
  lent = option.map(lender => history.lent_totals(lender))
  var means = lent.map(totals => joined(totals.origins, totals.destinations))
    else List.filled(@sizes.size, zeros)
  all = @weight + F32(lent?.trips else 0)
  for at, edit vector in means {
    for lane, edit mean in vector {
      mean = mean * (@trips / all) + @sizes[at][lane] * (@weight / all) + least_mean
    }
  }

  means
}

// The lanes after the last total are fixed at zero.
inline fn Subject.highs(self, at: Int) -> Floats {
  used = i32(min(@coded - at * width, width))
  var highs = zeros
  for lane in 0..width {
    highs[lane] = if i32(lane) < used { @trips } else { 0.0 }
  }

  highs
}

simd fn Subject.measure_spread(self, counts: [Floats], means: [Floats]) -> Spread {
  var evidence = Evidence.new()
  for at, sizes in @sizes {
    for lane in 0..width {
      evidence.add(lane, counts[at][lane], means[at][lane], sizes[lane])
    }
  }

  evidence.spread()
}

simd fn Subject.costs(self, counts: [Floats], means: [List<Floats>], spread: Spread) -> List<Int> {
  var meter = Meter(means.size, spread)
  for at, sizes in @sizes {
    highs = @highs(at)
    for lane in 0..width {
      meter.set(lane, counts[at][lane], 0.0, highs[lane], sizes[lane])
    }

    meter.add(option => means[option][at])
  }

  meter.costs()
}

simd fn Subject.forecasts(self, means: [Floats], spread: Spread) -> List<Forecasts> {
  var all = List.filled(means.size, Forecasts.new())
  for at, edit forecasts in all {
    highs = @highs(at)
    for lane in 0..width {
      forecasts.set(lane, 0.0, highs[lane], means[at][lane], @sizes[at][lane])
    }
  }

  shape_curves(edit all, spread)
  all
}
