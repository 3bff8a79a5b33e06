// Which measurements each relationship has, which is all that the planner needs to know.
// Relationships and measurements are both numbered from 0.

type Row { start: u32, solvable_end: u32, end: u32 }

// Says whose an entry is, and links it to the one before it that has the same measurement. Links
// count entries from 1, so that 0 ends the list.
type Use { relationship: u32, earlier: u32 }

internal type Graph {
  rows: List<Row> = [],
  entries: List<u32> = [],
  entry_uses: List<Use> = [],
  latest_uses: List<u32>,  // By measurement.
}
  claim are_rows_of(@rows, @entry_uses)
  claim are_linked(@entries, @entry_uses)
  claim are_latest(@latest_uses, @entries, @entries.size)

// The rows follow each other, and each one's entries say that they're its.
spec fn are_rows_of(rows: [Row], uses: [Use]) -> Bool {
  every at, row in rows {
    row.start < row.solvable_end <= row.end <= uses.size
      and (every earlier in 0..at { rows[earlier].end <= row.start })
      and every entry in Int(row.start)..Int(row.end) { uses[entry].relationship == at }
  }
}

// The link leads to the last of the first `count` entries that has the measurement.
spec fn is_last_use(link: u32, measurement: Int, entries: [u32], count: Int) -> Bool {
  link <= count <= entries.size
    and (link == 0 or entries[link - 1] == measurement)
    and every at in Int(link)..count { entries[at] != measurement }
}

spec fn are_linked(entries: [u32], uses: [Use]) -> Bool {
  entries.size == uses.size
    and every at, use in uses { is_last_use(use.earlier, entries[at], entries, at) }
}

spec fn are_latest(links: [u32], entries: [u32], count: Int) -> Bool {
  (every entry in entries { entry < links.size })
    and every measurement, link in links { is_last_use(link, measurement, entries, count) }
}

// What `members` and `solvable` return, for claims.
internal spec fn Graph.members_of(self, relationship: Int) -> [u32] {
  row = @rows.get(relationship) else return []
  @entries[row.start..row.end]
}

internal spec fn Graph.solvable_of(self, relationship: Int) -> [u32] {
  row = @rows.get(relationship) else return []
  @entries[row.start..row.solvable_end]
}

internal spec fn Graph.mentions(self, relationship: Int, measurement: u32) -> Bool {
  @members_of(relationship).has(measurement)
}

internal spec fn Graph.has_row(self, at: Int, members: [u32], solvable: [u32]) -> Bool {
  @members_of(at) == members and @solvable_of(at) == solvable
}

// The first `count` relationships are the same in both.
internal spec fn Graph.starts_like(self, other: Graph, count: Int) -> Bool {
  every at in 0..count { @has_row(at, other.members_of(at), other.solvable_of(at)) }
}

// A relationship, and the measurement that it has been chosen to solve for.
internal data Step { relationship: u32, output: u32 }

internal fn Graph.new(measurement_count: Size) -> Graph {
  Graph { latest_uses: List.filled(measurement_count, u32(0)) }
}

internal fn Graph.add_measurement(edit self) { @latest_uses.push(0) }

// The members are all different, and there's a routine for the first `solvable` of them.
internal fn Graph.add(edit self, members: [u32], solvable: Size) {
  require 1 <= solvable <= members.size
  claim @relationship_count() == (old self).relationship_count() + 1
  claim @measurement_count() == (old self).measurement_count()
  claim @starts_like(old self, (old self).relationship_count())
  claim @has_row((old self).relationship_count(), members, members[..solvable])

  start = @entries.size
  for member in members {
    invariant every entry in start..@entries.size { @entry_uses[entry].relationship == @rows.size }

    @entries.push(member)
    @entry_uses.push(Use { relationship: u32(@rows.size), earlier: @latest_uses[member] })
    @latest_uses[member] = u32(@entries.size)
  }

  @rows.push(Row {
    start: u32(start),
    solvable_end: u32(start + solvable),
    end: u32(@entries.size),
  })
}

// Keeps the first `count` relationships.
internal fn Graph.truncate(edit self, count: Size) {
  claim @relationship_count() == min(count, (old self).relationship_count())
  claim @measurement_count() == (old self).measurement_count()
  claim @starts_like(old self, count)

  first = @rows.get(count) else return
  for at in reverse Int(first.start)..@entries.size {
    @latest_uses[@entries[at]] = @entry_uses[at].earlier
  }

  @entries.truncate(first.start)
  @entry_uses.truncate(first.start)
  @rows.truncate(count)
}

// The later relationships each move down by one.
internal fn Graph.remove(edit self, relationship: u32) {
  claim @relationship_count() == (old self).relationship_count() - 1
  claim @measurement_count() == (old self).measurement_count()
  claim @skips(relationship, old self)

  offset = @rows[relationship].end
  rows = copy @rows[Int(relationship) + 1..]
  entries = copy @entries[offset..]
  @truncate(relationship)
  for row in rows {
    @add(entries[row.start - offset..row.end - offset], row.solvable_end - row.start)
  }
}

// Its relationships are the other's, in the same order, apart from the one that's skipped.
internal spec fn Graph.skips(self, skipped: Int, other: Graph) -> Bool {
  every at in 0..@rows.size {
    was = if at < skipped { at } else { at + 1 }
    @has_row(at, other.members_of(was), other.solvable_of(was))
  }
}

internal fn Graph.measurement_count(self) -> Size { @latest_uses.size }
internal fn Graph.relationship_count(self) -> Size { @rows.size }
internal fn Graph.entry_count(self) -> Size { @entries.size }

// Visits the relationships that a measurement is in, the newest first.
internal inline fn Graph.each_user(self, measurement: u32, visit: fn(u32)) {
  var link = @latest_uses[measurement]
  while link != 0 {
    entry = @entry_uses[link - 1]
    visit(entry.relationship)
    link = entry.earlier
  }
}

internal inline fn Graph.all_users(self, measurement: u32, passes: fn(u32) -> Bool) -> Bool {
  claim if result {
    every user: u32 {
      if @mentions(user, measurement) { passes(user) }
    }
  }

  var link = @latest_uses[measurement]
  while link != 0 {
    invariant link <= @entries.size and (link == 0 or @entries[link - 1] == measurement)
    invariant every at in Int(link)..@entries.size {
      if @entries[at] == measurement { passes(@entry_uses[at].relationship) }
    }

    entry = @entry_uses[link - 1]
    if not passes(entry.relationship) { return false }
    link = entry.earlier
  }

  true
}

internal fn Graph.members(self, relationship: u32) -> [u32] {
  claim result == @members_of(relationship)

  row = @rows[relationship]
  @entries[row.start..row.end]
}

internal fn Graph.solvable(self, relationship: u32) -> [u32] {
  claim result == @solvable_of(relationship)

  row = @rows[relationship]
  @entries[row.start..row.solvable_end]
}

// The graph from the other side: the relationships that each measurement is in, oldest first.
internal type Users { starts: List<u32>, entries: List<u32> }

internal fn Graph.users(self) -> Users {
  var starts = List.filled(@measurement_count() + 1, u32(0))
  for member in @entries { starts[member] += 1 }
  for at in 1..starts.size { starts[at] += starts[at - 1] }

  // Each start begins at its measurement's end, and moves back as the entries are filled in.
  var entries = List.filled(@entries.size, u32(0))
  for relationship in reverse 0..@rows.size {
    for member in @members(u32(relationship)) {
      starts[member] -= 1
      entries[starts[member]] = u32(relationship)
    }
  }

  Users { starts, entries }
}

internal fn Users.of(self, measurement: u32) -> [u32] {
  @entries[@starts[measurement]..@starts[Int(measurement) + 1]]
}
