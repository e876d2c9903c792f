// Draws long lists of numbers from 0 to about 200, for the sizes along a chain or the idle leaves
// down a tree. Any change to the order of the draws changes the input that each seed stands for.
import random { Rng }

// How the level moves. A list is cut into equal runs, with a mark at each end of each run.
type Course = steps | slopes | scattered | steady

data Profile {
  course: Course,
  marks: List<Int>,
  // How far a number may be from the level.
  noise: Int,
  // The chance that a number is exactly 100, if any are made so.
  evenness: F64? = none,
  most: Int = Int.max_value(),
}

// The numbers take any course, and usually fall.
pub fn varied(edit rng: Rng, count: Size) -> List<Size> {
  runs = 2 + rng.below(1 << rng.below(6))
  var marks = random_marks(edit rng, runs)
  if rng.chance(0.7) { marks.sort_by(mark => -mark) }
  noise = if rng.chance(0.5) { 0 } else { rng.below(50) }
  course = Course.all[rng.below(Course.all.size)]
  draw(edit rng, Profile { course, marks, noise }, count)
}

// The numbers slope up and down, and are often exactly 100, since what breaks even neither stops a
// saving nor adds to it.
pub fn often_even(edit rng: Rng, count: Size) -> List<Size> {
  runs = 1 << rng.below(5)
  noise = rng.below(60)
  evenness = rng.float()
  marks = random_marks(edit rng, runs)
  draw(edit rng, Profile { course: :slopes, marks, noise, evenness, most: 200 }, count)
}

fn random_marks(edit rng: Rng, runs: Size) -> List<Int> {
  List.filled_by(runs + 1, _ => Int(rng.below(201)))
}

fn draw(edit rng: Rng, profile: Profile, count: Size) -> List<Size> {
  Profile { course, marks, noise, evenness, most } = profile
  runs = marks.size - 1
  List.filled_by(count, at => {
    if evenness is some(chance) and rng.chance(chance) { return 100 }
    run = at * runs / count
    level = match course {
      :steps => marks[run]
      :slopes => marks[run] + (marks[run + 1] - marks[run]) * (at * runs % count) / count
      :scattered => rng.below(201)
      :steady => 95 + rng.below(11)
    }

    (level + rng.below(2 * noise + 1) - noise).clamp(0, most)
  })
}
