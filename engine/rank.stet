// One number for how hard a pin or a relationship insists. The higher rank wins.
//
// Each strength has a band of ranks for its relationships, and the band above for its pins. The
// lowest band is for measurements with no pin, which would just like to stay where they are. Within
// a band, a rank is a stamp that tells the newer from the older.
import ./relationship { Strength }

internal type Rank = Int

const band = 1 << 59

internal type Stamp = Int where 0 <= it < band

// The ranks from here up are required, and none of them gives way to another.
internal const required_rank: Rank = 7 * band

// Above all that can be given out.
internal const top_rank: Rank = 9 * band

// For a relationship that's being removed. It loses to everything.
internal const withdrawn_rank: Rank = -1

table band_of(strength: Strength) -> Int {
  :weak     => 1
  :medium   => 3
  :strong   => 5
  :required => 7
}

internal fn relationship_rank(strength: Strength, stamp: Stamp) -> Rank {
  band_of(strength) * band + stamp
}

internal spec fn is_relationship_rank(rank: Rank, strength: Strength) -> Bool {
  rank / band == band_of(strength)
}

// `pin` is the strength of the measurement's pin or drag, if it has one.
internal fn measurement_rank(pin: Strength?, stamp: Stamp) -> Rank {
  strength = pin else return stamp
  (band_of(strength) + 1) * band + stamp
}

internal fn is_pinned(measurement: Rank) -> Bool { measurement >= band }
internal fn stamp_of(rank: Rank) -> Int { rank % band }

// Stamps count up from here. Those of measurements that have just been added count down, so that
// those added later move first.
internal const first_stamp = band / 2
