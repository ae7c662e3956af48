// Tries a run of launches, and chooses one.
import parallel
import ./meeting { Gap }
import ./pig { Pig }
import ./plan_rules as rules
import ./profile { Profile }
import ./simulation { Grid }
import ./track { Track }
import ./trial { Trial }
import ./units { Time }
import ./window { Window }

pub const max_trials = 10_000
pub const usual_gap: Gap = 100 * units.mm_per_metre

// Microseconds from one launch to the next.
pub type Step = Time where it > 0

// Each trial is of the first pig, launched a step later than the last, up to and including `until`.
pub data Plan { first: Pig, until: Time, step: Step, gap: Gap } where first.launch <= until

pub fn Plan.trial_count(self) -> Int { (@until - @first.launch) / @step + 1 }

pub data Findings { trials: List<Trial>, windows: List<Window>, chosen: Pig? }

pub fn Plan.run(self, fixed: [Track], line: Profile, grid: Grid) -> Findings {
  require grid.times.first() <= @first.launch and @until <= grid.times.last()
  spec count = result.trials.size
  claim @first.launch + (count - 1) * @step <= @until < @first.launch + count * @step
  claim every i, tried in result.trials {
    tried.pig.launch == @first.launch + i * @step
      and tried.pig.slip == @first.slip
      and tried.pig.drive == @first.drive
  }

  claim every tried in result.trials {
    (tried.outcome == :clear)
      == rules.is_clear(track.follow(tried.pig, line, grid), fixed, @gap, grid)
  }

  // So the claims of these functions hold of the findings too.
  claim every tried in result.trials { tried == trial.run(tried.pig, fixed, @gap, line, grid) }
  claim result.windows == window.find_all(result.trials, fixed)
  claim if window.choose(result.windows) is some(i) { result.chosen == result.trials[i].pig }

  claim (result.chosen is none) == result.trials.all(tried => tried.outcome != :clear)
  claim if result.chosen is some(pig) {
    rules.is_clear(track.follow(pig, line, grid), fixed, @gap, grid)
  }

  // Nobody is told to launch at a time when a fixed pig is leaving the inlet.
  claim every found in result.windows {
    every other in fixed {
      if other.start.position == line.start() and other.start.carry == 0 {
        other.start.time < found.opens or found.closes < other.start.time
      }
    }
  }

  trials = parallel.filled_by(@trial_count(), i => {
    trial.run(Pig { ..@first, launch: @first.launch + i * @step }, fixed, @gap, line, grid)
  })

  // A trial that's launched with a fixed pig meets it in the inlet.
  prove every tried in trials {
    every other in fixed {
      if other.start == track.follow(tried.pig, line, grid).start { tried.outcome != :clear }
    }
  } by {
    rules.pigs_launched_together_meet(
      track.follow(tried.pig, line, grid),
      other,
      @gap,
      grid.times.last(),
    )
  }

  windows = window.find_all(trials, fixed)
  chosen = window.choose(windows).map(index => trials[index].pig)
  Findings { trials, windows, chosen }
}
