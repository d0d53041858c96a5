// The pairs that earlier tables have had trips between, in either direction. In a sparse network
// these are a small part of all the pairs, and have most of the later trips.

import ../compact { Cell, Rows, cell, destination_of, trips_of }

// How many times a pair has been seen is counted up to this.
pub const most_sightings = 15

// Each station's partners, in no order. A partner is a Cell that has sightings in place of trips.
// `reported` has the stations that the key day has paired with each since its last row. They wait
// for its next, which can tell at no cost whether they're new.
pub type Familiar { partners: List<List<Cell>>, reported: List<List<u16>> }

pub fn Familiar.new(stations: Size) -> Familiar {
  Familiar {
    partners: List.filled(stations, List<Cell>()),
    reported: List.filled(stations, List<u16>()),
  }
}

pub fn Familiar.report(edit self, rows: Rows) {
  for origin in 0..rows.station_count() {
    for each in rows.from(origin) {
      @reported[origin].push(destination_of(each))
      @reported[destination_of(each)].push(u16(origin))
    }
  }
}

// Counts a station's reports. `slot_for` gets each partner and the next free slot, and returns the
// slot that the partner already has, or else that one.
pub inline fn Familiar.admit_reported(edit self, station: u16, slot_for: fn(u16, u32) -> u32) {
  edit partners = @partners[station]
  var size = u32(partners.size)
  partners.grow_by(@reported[station].size, 0)
  for other in @reported[station] {
    partners[size] = cell(other, 0)
    slot = slot_for(other, size)
    add_sighting(edit partners[slot])
    size += u32(Int(slot == size))
  }

  partners.truncate(size)
  @reported[station].clear()
}

inline fn add_sighting(edit partner: Cell) {
  partner += u32(Int(trips_of(partner) < most_sightings))
}

pub inline fn Familiar.partners_of(self, station: u16) -> [Cell] { @partners[station] }

pub spec fn Familiar.partner_at(self, station: u16, slot: Int) -> Cell? {
  (try @partners.get(station)).get(slot)
}

pub inline fn Familiar.prefetch(self, station: Int) {
  partners = @partners.get(station) else return
  for at in 0..128 by 16 { partners.prefetch(at) }
}

// The pair mustn't be familiar yet, or reported.
pub inline fn Familiar.introduce(edit self, origin: u16, destination: u16) {
  @partners[origin].push(cell(destination, 1))
  if destination != origin { @partners[destination].push(cell(origin, 1)) }
}

// This only counts for the one direction, since finding the other would take a search.
pub inline fn Familiar.see_again(edit self, origin: u16, slot: Int) {
  add_sighting(edit @partners[origin][slot])
}
