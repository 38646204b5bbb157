// A consensus shouldn't spend time on the divisions that have no cut nearby. So the same scenes
// should take about as long, however many people share the work of marking them.
import cuts { Division }
import random
import ./answers { check }

const scene_count = 50_000

// Everyone marks the first scene. A few people mark each of the others, some of them late.
fn time_to_find_scenes(people: Size, markers: Size, tolerance: Int) -> Duration fails cuts.Problem {
  spacing = 10 * (tolerance + 1)
  scenes = List.filled_by(scene_count, index => spacing * (index + 1))
  var marks = List<List<Int>>.filled(people, [scenes[0]]), rng = random.new(1)
  for scene in scenes[1..] {
    first = rng.below(people)
    for k in 0..markers {
      marks[(first + k) % people].push(scene + rng.below(tolerance + 1))
    }
  }

  divisions = marks.map(own => Division(spacing * (scene_count + 1), own))
  start = Clock.monotonic()
  found = cuts.consensus(divisions, tolerance, markers)
  agreed = found.division()
  disputes = found.disputes()
  time = Clock.monotonic() - start

  check(agreed.cuts.map(cut => cut - cut % spacing) == scenes, "the scenes")
  check(disputes.size == scene_count - 1, "the disputes")
  time
}

// A busy machine can stall one run, so it gets three tries.
fn keeps_its_pace(markers: Size, tolerance: Int) -> Bool fails cuts.Problem {
  for _ in 0..3 {
    few = time_to_find_scenes(5, markers, tolerance)
    many = time_to_find_scenes(5000, markers, tolerance)
    Log.line("{markers} markers, tolerance {tolerance}: {few} for 5 people, {many} for 5,000")
    if many <= few * 10 { return true }
  }

  false
}

fn main() {
  for markers in [1, 3] {
    for tolerance in [0, 1, 500] {
      if not keeps_its_pace(markers, tolerance) { panic("more people made it much slower") }
    }
  }
}
