// Tries a run of launches, and chooses one.
import parallel
import ./meeting { Gap }
import ./pig { Pig }
import ./profile { Profile }
import ./simulation { Grid }
import ./track { Track }
import ./trial { Trial }
import ./units { Time }
import ./window { Window }

pub const max_trials = 10_000
pub const usual_gap: Gap = 100 * units.mm_per_metre

// Microseconds from one launch to the next.
pub type Step = Time where it > 0

// Each trial is of the first pig, launched a step later than the last, up to and including `until`.
pub data Plan { first: Pig, until: Time, step: Step, gap: Gap } where first.launch <= until

pub fn Plan.trial_count(self) -> Int { (@until - @first.launch) / @step + 1 }

pub data Findings { trials: List<Trial>, windows: List<Window>, chosen: Pig? }

pub fn Plan.run(self, fixed: [Track], line: Profile, grid: Grid) -> Findings {
  require grid.times.first() <= @first.launch and @until <= grid.times.last()

  trials = parallel.filled_by(@trial_count(), i => {
    trial.run(Pig { ..@first, launch: @first.launch + i * @step }, fixed, @gap, line, grid)
  })

  windows = window.find_all(trials)
  chosen = window.choose(windows).map(index => trials[index].pig)
  Findings { trials, windows, chosen }
}
