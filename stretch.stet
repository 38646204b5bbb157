part of cuts

// The items from `start` up to, but not including, `end`.
pub data Stretch { start: Int, end: Int }

// Whether a cut at this position would have items of the stretch on both sides.
spec fn Stretch.holds(self, position: Int) -> Bool { @start < position < @end }

spec fn cover_the_same_position(one: Stretch, other: Stretch) -> Bool {
  max(one.start, other.start) + 1 < min(one.end, other.end)
}
