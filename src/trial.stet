// Tries one launch among the pigs whose runs are already fixed.
import ./drive
import ./meeting { Gap }
import ./pig { Drive, Pig }
import ./plan_rules as rules
import ./profile { Profile }
import ./simulation { Grid }
import ./track { Point, Track }

// A trial has the first of these that applies. The table shows their names.
pub type Outcome = meets | no_flow | unfinished | stalls | clear

// The track isn't kept, since thousands of them on a fine profile wouldn't fit in memory.
pub type Trial {
  pub readonly pig: Pig,
  pub readonly outcome: Outcome,
  pub readonly end: Point,
  pub readonly stalled_micros: Int,
  pub readonly first_met: Int?,  // an index of the fixed pigs
  pub readonly least_drive: Drive?,
}

pub fn run(pig: Pig, fixed: [Track], gap: Gap, line: Profile, grid: Grid) -> Trial {
  require grid.times.first() <= pig.launch <= grid.times.last()
  claim result.pig == pig and result.end == track.follow(pig, line, grid).end
  claim (result.outcome == :clear)
    == rules.is_clear(track.follow(pig, line, grid), fixed, gap, grid)
  claim (result.outcome == :meets) == (result.first_met is not none)
  claim every i in 0..(result.first_met else fixed.size) {
    not rules.ever_meet(track.follow(pig, line, grid), fixed[i], gap, grid.times.last())
  }

  claim if result.first_met is some(i) {
    rules.ever_meet(track.follow(pig, line, grid), fixed[i], gap, grid.times.last())
  }

  claim every given: Drive {
    if track.follow(Pig { ..pig, drive: given }, line, grid) returns other {
      rules.arrives_freely(other) == (result.least_drive is some(least) and given >= least)
    }
  }

  followed = track.follow(pig, line, grid)
  first_met = fixed.find_where(other => meeting.meets(followed, other, gap, grid.times.last()))
  Trial {
    pig,
    outcome: outcome_of(first_met is not none, followed.ending, followed.has_stalled()),
    end: followed.end,
    stalled_micros: followed.stalls().sum(stall => stall.to.time - stall.from.time),
    first_met,
    least_drive: drive.least_for(followed, line, grid),
  }
}

table outcome_of(has_met: Bool, ending: track.Ending, has_stalled: Bool) -> Outcome {
  true  | _            | _     => :meets
  false | :no_flow     | _     => :no_flow
  false | :out_of_time | _     => :unfinished
  false | :arrived     | true  => :stalls
  false | :arrived     | false => :clear
}
