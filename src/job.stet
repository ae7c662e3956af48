// What a command line asks for, and the answer to it. Nothing here is read or written.
import ./pig { Pig }
import ./plan { Findings, Plan }
import ./profile { Profile }
import ./simulation { Grid }
import ./track { Track }

pub data Job { line: Profile, grid: Grid, fixed_pigs: List<Pig>, plan: Plan? }

// The tracks are in the order of their numbers: the fixed pigs', and then that of a plan's choice.
pub data Answer { tracks: List<Track>, findings: Findings? }

pub fn Job.answer(self) -> Answer {
  fixed = @fixed_pigs.map(pig => track.follow(pig, @line, @grid))
  findings = @plan?.run(fixed, @line, @grid)

  var tracks = take fixed
  if findings?.chosen is some(pig) { tracks.push(track.follow(pig, @line, @grid)) }
  Answer { tracks, findings }
}
