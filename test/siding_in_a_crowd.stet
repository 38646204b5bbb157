// Sides with each marker in turn on one long stretch, as a caller does to show a judge the choices.
import cuts { Division, Stretch }
import random
import ./answers { check }

// This takes well under a second, unless each call goes through the other markers' cuts too.
fn side_with_each(divisions: [Division], what: Str) {
  agreed = cuts.consensus(divisions, tolerance: 1, min_support: 2)
  whole = Stretch { start: 0, end: agreed.length }

  start = Clock.monotonic()
  for index, division in divisions {
    check(agreed.side_with(index, whole).cuts == division.cuts, what)
    if Clock.monotonic() - start > 3s { panic("{what} took too long, after {index} calls") }
  }

  Log.line("{what}: {Clock.monotonic() - start}")
}

fn everyone_skips_a_tenth_of_the_scenes() {
  scenes = List.filled_by(1000, index => index + 1)
  divisions = List.filled_by(1000, marker => {
    Division(10_010, scenes.filter(scene => (marker + scene) % 10 != 0).map(scene => 10 * scene))
  })

  side_with_each(divisions, "1,000 markers with 900 cuts each")
}

// Deals 200,000 cuts to the markers, so that `sharers` of them mark each scene, some of them late.
fn deal(markers: Size, sharers: Size) -> List<Division> fails cuts.Problem {
  scene_count = 200_000 / sharers
  var marks = List<List<Int>>.filled(markers, []), rng = random.new(1)
  for scene in 1..=scene_count {
    first = rng.below(markers)
    for k in 0..sharers { marks[(first + k) % markers].push(10 * scene + rng.below(2)) }
  }

  marks.map(own => Division(10 * (scene_count + 1), own))
}

fn main() {
  everyone_skips_a_tenth_of_the_scenes()

  // A call should only pay for its own marker's cuts, however many votes or candidates the rest
  // make.
  for markers in [10, 1000, 100_000] {
    for sharers in [1, 3, markers] {
      side_with_each(deal(markers, sharers), "{markers} markers, {sharers} on each scene")
    }
  }
}
