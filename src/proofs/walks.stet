// Lemmas about the floor that a keeper can walk to, for both searches. None of this is compiled.
import /src/squares { Squares, Step }

// Each of these squares can be walked to from any other, without leaving them.
pub spec fn is_connected<n>(squares: Squares<n>, stride: Step) -> Bool {
  opaque

  every area: Squares<n> {
    every s in 0..64 * n {
      if area.is_sealed(squares, stride) and area.holds(s) and squares.holds(s) {
        area.covers(squares)
      }
    }
  }
}

pub proof fn reach_is_connected<n>(reach: Squares<n>, keeper: Int, free: Squares<n>, stride: Step) {
  require reach.is_reach_of(keeper, free, stride)
  claim is_connected(reach, stride)

  prove every area: Squares<n> {
    if area.is_sealed(reach, stride) { area.covers(reach) or reach.without(area).covers(reach) }
  } by {
    prove reach.intersection(area).is_sealed(free, stride)
    prove reach.without(area).is_sealed(free, stride)
  }
}

pub proof fn same_squares_are_equal<n>(a: Squares<n>, b: Squares<n>) {
  require a.covers(b), b.covers(a)
  claim a == b

  prove every i in 0..n { a.words[i] == b.words[i] } by {
    squares.covers_each_word(a, b, i)
    squares.covers_each_word(b, a, i)
  }
}

// Two keepers who can walk to the same square have the same reach.
pub proof fn reaches_that_meet_are_equal<n>(
  a: Squares<n>,
  a_keeper: Int,
  b: Squares<n>,
  b_keeper: Int,
  meeting: Int,
  free: Squares<n>,
  stride: Step,
) {
  require a.is_reach_of(a_keeper, free, stride), b.is_reach_of(b_keeper, free, stride)
  claim if a.holds(meeting) and b.holds(meeting) { a == b }

  if a.holds(meeting) and b.holds(meeting) {
    reach_is_connected(a, a_keeper, free, stride)
    reach_is_connected(b, b_keeper, free, stride)
    spreads_all_over(a, b, meeting, stride)
    spreads_all_over(b, a, meeting, stride)
    same_squares_are_equal(a, b)
  }
}

proof fn spreads_all_over<n>(area: Squares<n>, reach: Squares<n>, meeting: Int, stride: Step) {
  require is_connected(reach, stride), area.is_sealed(reach, stride)
  require area.holds(meeting), reach.holds(meeting)
  claim area.covers(reach)
}

// There's a way around any square that isn't a chokepoint.
proof fn stays_connected<n>(
  reach: Squares<n>,
  lost: Int,
  area: Squares<n>,
  free: Squares<n>,
  stand: Int,
  stride: Step,
) {
  require stride > 1,
    is_connected(reach, stride),
    0 <= lost < 64 * n,
    not reach.is_chokepoint(lost, stride)
  require every s in 0..64 * n {
    if reach.holds(s) and s != lost { free.holds(s) }
  }

  require area.is_sealed(free, stride), area.holds(stand), reach.holds(stand), not area.holds(lost)
  claim every s in 0..64 * n {
    if reach.holds(s) and s != lost { area.holds(s) }
  }

  kept = area.intersection(reach)
  prove every s in 0..64 * n {
    if reach.holds(s) and s != lost and kept.touches(s, stride) { kept.holds(s) }
  }

  if reach.holds(lost) and kept.touches(lost, stride) {
    // Its neighbors form one arc, so `kept` has them all, and is sealed once this square is added.
    whole = kept.union(Squares.only<n>(lost))
    spreads_all_over(whole, reach, stand, stride)
  } else {
    spreads_all_over(kept, reach, stand, stride)
  }
}

// After a push from `stand`, the old reach is still open, unless the barrel lands on a chokepoint.
pub proof fn reach_survives_push<n>(
  before: Squares<n>,
  after: Squares<n>,
  free: Squares<n>,
  stand: Int,
  from: Int,
  to: Int,
  stride: Step,
) {
  require stride > 1, is_connected(before, stride), after.is_reach_of(from, free, stride)
  require 0 <= to < 64 * n, not free.holds(to), not before.is_chokepoint(to, stride)
  require every s in 0..64 * n {
    if before.holds(s) and s != to { free.holds(s) }
  }

  require before.holds(stand),
    stand != to,
    (from - stand).abs() == 1 or (from - stand).abs() == stride
  claim every s in 0..64 * n {
    if before.holds(s) and s != to { after.holds(s) }
  }

  stays_connected(before, to, after, free, stand, stride)
}

// A flood may begin with any part of the reach that has the keeper in it.
pub proof fn head_start_changes_nothing<n>(
  reach: Squares<n>,
  keeper: Int,
  known: Squares<n>,
  flooded: Squares<n>,
  free: Squares<n>,
  stride: Step,
) {
  require reach.is_reach_of(keeper, free, stride), flooded.is_flood_of(known, free, stride)
  require known.holds(keeper), reach.covers(known)
  claim flooded == reach

  same_squares_are_equal(flooded, reach)
}
