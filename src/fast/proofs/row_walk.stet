// What's left of the totals allows, in the terms that the walk's claims use.

part of row_walk

// The most trips that could be found at a position.
pub spec fn Walk.space_at<lanes>(self, position: Int) -> Int {
  claim result >= 0

  if position >= @stations {
    partner = @memory.familiar.partner_at(@origin, position - @stations) else return 0
    return @columns.left.get(destination_of(partner)) else 0
  }

  if (@tags.get(position) else 0) >= @first_tag { 0 } else { @columns.left.get(position) else 0 }
}

pub spec fn Walk.space_before<lanes>(self, limit: Int) -> Int {
  decreases limit
  claim result >= 0

  if limit <= 0 { 0 } else { @space_before(limit - 1) + @space_at(limit - 1) }
}

// Whether the row's next trips could be at this position, with none between it and the cursor.
pub spec fn Walk.may_be_next<lanes>(self, position: Int) -> Bool {
  0 <= position < @cursor and @space_at(position) > 0 and @row_left <= @space_before(position + 1)
}

pub spec fn Walk.has_choice<lanes>(self) -> Bool {
  any later in 0..Int(@cursor) {
    @may_be_next(later) and any sooner in 0..later { @may_be_next(sooner) }
  }
}

// Whether the shortcuts that `roomy_from` and `rooms` give are right.
pub spec fn Walk.knows_its_room<lanes>(self) -> Bool {
  @has_counted(@rooms, min(@roomy_from, @cursor))
    and if @roomy_from > @cursor {
      @cursor < @rooms.size and @is_room_before(@rooms[@cursor], @cursor)
    } else {
      @is_roomy(@roomy_from)
    }
}

// Whether none of the positions before the cursor could have trips in this column.
pub spec fn Walk.is_only_place_for<lanes>(self, column: u16) -> Bool {
  (column >= @cursor or @space_at(column) == 0) and every slot in 0..@cursor - @stations {
    @memory.familiar.partner_at(@origin, slot) is some(partner)
      and destination_of(partner) != column
  }
}

// The position before `end` has space, and the row could do without it.
spec fn Walk.is_roomy<lanes>(self, end: Int) -> Bool {
  end > 0 and @space_at(end - 1) > 0 and @row_left <= @space_before(end - 1)
}

// The room has counted every position before the limit.
spec fn Walk.is_room_before<lanes>(self, room: Room, limit: Int) -> Bool {
  room.trips == @space_before(limit)
    and if room.trips > 0 {
      room.last < limit and @space_at(room.last) > 0 and @space_before(room.last + 1) == room.trips
    }
}

// Each position before the limit has its room, if it has any space.
spec fn Walk.has_counted<lanes>(self, rooms: [Room], limit: Int) -> Bool {
  every position in 0..limit {
    if @space_at(position) > 0 {
      position < rooms.size and @is_room_before(rooms[position], position)
    }
  }
}

proof fn skip_empty<lanes>(walk: Walk<lanes>, room: Room, from: Int, to: Int) {
  require 0 <= from <= to, walk.is_room_before(room, from)
  require every position in from..to { walk.space_at(position) == 0 }
  decreases to
  claim walk.is_room_before(room, to)

  if from < to { skip_empty(walk, room, from, to - 1) }
}

proof fn space_grows<lanes>(walk: Walk<lanes>, from: Int, to: Int) {
  about walk.space_before(from), walk.space_before(to)

  decreases to

  claim if from <= to { walk.space_before(from) <= walk.space_before(to) }
}

proof fn same_space<lanes>(a: Walk<lanes>, b: Walk<lanes>, limit: Int) {
  decreases limit
  claim if every position in 0..limit { a.space_at(position) == b.space_at(position) } {
    every end in 0..=limit { a.space_before(end) == b.space_before(end) }
  }

  if limit > 0 { same_space(a, b, limit - 1) }
}
