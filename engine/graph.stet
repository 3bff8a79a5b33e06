// Which measurements each relationship has, which is all that the planner needs to know.
// Relationships and measurements are both numbered from 0.

type Row { start: u32, solvable_end: u32, end: u32 }

internal type Graph {
  internal readonly measurement_count: Size,
  rows: List<Row> = [],
  entries: List<u32> = [],
}

// A relationship, and the measurement that it has been chosen to solve for.
internal data Step { relationship: u32, output: u32 }

internal fn Graph.new(measurement_count: Size) -> Graph { Graph { measurement_count } }

// The members are all different, and there's a routine for the first `solvable` of them.
internal fn Graph.add(edit self, members: [u32], solvable: Size) {
  require 1 <= solvable <= members.size

  start = @entries.size
  @entries.extend(members)
  @rows.push(Row {
    start: u32(start),
    solvable_end: u32(start + solvable),
    end: u32(@entries.size),
  })
}

internal fn Graph.relationship_count(self) -> Size { @rows.size }

internal fn Graph.members(self, relationship: u32) -> [u32] {
  row = @rows[relationship]
  @entries[row.start..row.end]
}

internal fn Graph.solvable(self, relationship: u32) -> [u32] {
  row = @rows[relationship]
  @entries[row.start..row.solvable_end]
}

// The graph from the other side: the relationships that each measurement is in.
internal type Users { starts: List<u32>, entries: List<u32> }

internal fn Graph.users(self) -> Users {
  var starts = List.filled(@measurement_count + 1, u32(0))
  for member in @entries { starts[member] += 1 }
  for at in 1..starts.size { starts[at] += starts[at - 1] }

  // Each start begins at its measurement's end, and moves back as the entries are filled in.
  var entries = List.filled(@entries.size, u32(0))
  for relationship in reverse 0..@rows.size {
    for member in @members(u32(relationship)) {
      starts[member] -= 1
      entries[starts[member]] = u32(relationship)
    }
  }

  Users { starts, entries }
}

internal fn Users.of(self, measurement: u32) -> [u32] {
  @entries[@starts[measurement]..@starts[Int(measurement) + 1]]
}
