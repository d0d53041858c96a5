// The pairs that earlier tables have had trips between, in either direction. In a sparse network
// these are a small part of all the pairs, and have most of the later trips.

import ../compact { Cell, Table, cell, destination_of, trips_of }

// How many times a pair has been seen is counted up to this.
pub const most_sightings = 15

// Each station's partners, in no order. A partner is a Cell that has sightings in place of trips.
pub type Familiar { partners: List<List<Cell>> }

pub fn Familiar.new(stations: Size, tables: [Table]) -> Familiar {
  var sizes = List.filled(stations, 0)
  for table in tables {
    for station, edit size in sizes {
      size += min(table.totals.origins[station] + table.totals.destinations[station], u32(stations))
    }
  }

  var partners = List.filled(stations, List<Cell>())
  for station, edit list in partners { list.reserve_exact(sizes[station] + 16) }
  for table in tables {
    for origin in 0..stations {
      for each in table.rows.from(origin) {
        partners[origin].push(cell(destination_of(each), 1))
        partners[destination_of(each)].push(cell(u16(origin), 1))
      }
    }
  }

  var sightings = List.filled(stations, u16(0))
  for edit list in partners { merge_repeats(edit list, edit sightings) }
  Familiar { partners }
}

// `sightings` is all zeros, before and after.
fn merge_repeats(edit list: List<Cell>, edit sightings: [u16]) {
  var kept: Size = 0
  for at in 0..list.size {
    partner = list[at]
    list[kept] = partner
    kept += Int(sightings[destination_of(partner)] == 0)
    sightings[destination_of(partner)] += 1
  }

  list.truncate(kept)
  for edit partner in list {
    station = destination_of(partner)
    partner = cell(station, min(replace(edit sightings[station], 0), most_sightings))
  }
}

pub inline fn Familiar.partners_of(self, station: u16) -> [Cell] { @partners[station] }

pub inline fn Familiar.prefetch(self, station: Int) {
  partners = @partners.get(station) else return
  for at in 0..128 by 16 { partners.prefetch(at) }
}

// The pair mustn't be familiar yet.
pub inline fn Familiar.introduce(edit self, origin: u16, destination: u16) {
  @partners[origin].push(cell(destination, 1))
  if destination != origin { @partners[destination].push(cell(origin, 1)) }
}

// This only counts for the one direction, since finding the other would take a search.
pub inline fn Familiar.see_again(edit self, origin: u16, slot: Int) {
  edit partner = @partners[origin][slot]
  partner += u32(Int(trips_of(partner) < most_sightings))
}
