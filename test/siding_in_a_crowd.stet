// Sides with each marker in turn on one long stretch, as a caller does to show a judge the choices.
import cuts { Division, Stretch }

// This takes well under a second, unless each call goes through the other markers' cuts too.
fn side_with_each(divisions: [Division], tolerance: Int, what: Str) {
  agreed = cuts.consensus(divisions, tolerance, 2)
  whole = Stretch { start: 0, end: agreed.length }

  start = Clock.monotonic()
  for index, division in divisions {
    if agreed.side_with(index, whole).cuts != division.cuts { panic("wrong answer for {what}") }
    if Clock.monotonic() - start > 3s { panic("{what} took too long, after {index} calls") }
  }

  Log.line("{what}: {Clock.monotonic() - start}")
}

fn everyone_skips_a_tenth_of_the_scenes() {
  scenes = List.filled_by(1000, index => index + 1)
  divisions = List.filled_by(1000, marker => {
    Division(10_010, scenes.filter(scene => (marker + scene) % 10 != 0).map(scene => 10 * scene))
  })

  side_with_each(divisions, 1, "1,000 markers with 900 cuts each")
}

fn main() { everyone_skips_a_tenth_of_the_scenes() }
