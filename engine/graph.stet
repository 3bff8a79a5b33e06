// Which measurements each relationship has, which is all that the planner needs to know.
// Relationships and measurements are both numbered from 0.

type Row { start: u32, solvable_end: u32, end: u32 }

// Says whose an entry is, and links it to the one before it that has the same measurement. Links
// count entries from 1, so that 0 ends the list.
type Use { relationship: u32, earlier: u32 }

internal type Graph {
  rows: List<Row> = [],
  entries: List<u32> = [],
  entry_uses: List<Use> = [],
  latest_uses: List<u32>,  // By measurement.
}

// A relationship, and the measurement that it has been chosen to solve for.
internal data Step { relationship: u32, output: u32 }

internal fn Graph.new(measurement_count: Size) -> Graph {
  Graph { latest_uses: List.filled(measurement_count, u32(0)) }
}

internal fn Graph.add_measurement(edit self) { @latest_uses.push(0) }

// The members are all different, and there's a routine for the first `solvable` of them.
internal fn Graph.add(edit self, members: [u32], solvable: Size) {
  require 1 <= solvable <= members.size

  start = @entries.size
  for member in members {
    @entries.push(member)
    @entry_uses.push(Use { relationship: u32(@rows.size), earlier: @latest_uses[member] })
    @latest_uses[member] = u32(@entries.size)
  }

  @rows.push(Row {
    start: u32(start),
    solvable_end: u32(start + solvable),
    end: u32(@entries.size),
  })
}

// Keeps the first `count` relationships.
internal fn Graph.truncate(edit self, count: Size) {
  first = @rows.get(count) else return
  for at in reverse Int(first.start)..@entries.size {
    @latest_uses[@entries[at]] = @entry_uses[at].earlier
  }

  @entries.truncate(first.start)
  @entry_uses.truncate(first.start)
  @rows.truncate(count)
}

// The later relationships each move down by one.
internal fn Graph.remove(edit self, relationship: u32) {
  offset = @rows[relationship].end
  rows = copy @rows[Int(relationship) + 1..]
  entries = copy @entries[offset..]
  @truncate(relationship)
  for row in rows {
    @add(entries[row.start - offset..row.end - offset], row.solvable_end - row.start)
  }
}

internal fn Graph.measurement_count(self) -> Size { @latest_uses.size }
internal fn Graph.relationship_count(self) -> Size { @rows.size }
internal fn Graph.entry_count(self) -> Size { @entries.size }

// Visits the relationships that a measurement is in, the newest first.
internal inline fn Graph.each_user(self, measurement: u32, visit: fn(u32)) {
  var link = @latest_uses[measurement]
  while link != 0 {
    entry = @entry_uses[link - 1]
    visit(entry.relationship)
    link = entry.earlier
  }
}

internal fn Graph.members(self, relationship: u32) -> [u32] {
  row = @rows[relationship]
  @entries[row.start..row.end]
}

internal spec fn Graph.mentions(self, relationship: u32, measurement: u32) -> Bool {
  row = @rows.get(relationship) else return false
  row.start <= row.end <= @entries.size and @entries[row.start..row.end].has(measurement)
}

internal fn Graph.solvable(self, relationship: u32) -> [u32] {
  row = @rows[relationship]
  @entries[row.start..row.solvable_end]
}

// The graph from the other side: the relationships that each measurement is in, oldest first.
internal type Users { starts: List<u32>, entries: List<u32> }

internal fn Graph.users(self) -> Users {
  var starts = List.filled(@measurement_count() + 1, u32(0))
  for member in @entries { starts[member] += 1 }
  for at in 1..starts.size { starts[at] += starts[at - 1] }

  // Each start begins at its measurement's end, and moves back as the entries are filled in.
  var entries = List.filled(@entries.size, u32(0))
  for relationship in reverse 0..@rows.size {
    for member in @members(u32(relationship)) {
      starts[member] -= 1
      entries[starts[member]] = u32(relationship)
    }
  }

  Users { starts, entries }
}

internal fn Users.of(self, measurement: u32) -> [u32] {
  @entries[@starts[measurement]..@starts[Int(measurement) + 1]]
}
