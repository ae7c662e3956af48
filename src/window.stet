// Finds the runs of clear trials, and chooses a launch from them.
import ./trial { Trial }
import ./units { Time }

// The first and last of an unbroken run of clear trials, by their indexes and their launches.
pub data Window { first: Size, last: Size, opens: Time, closes: Time }

pub fn find_all(trials: [Trial]) -> List<Window> {
  var windows = List<Window>()
  for i, tried in trials {
    if tried.outcome != :clear { continue }
    launch = tried.pig.launch
    if i > 0 and trials[i - 1].outcome == :clear {
      windows[windows.size - 1].last = i
      windows[windows.size - 1].closes = launch
    } else {
      windows.push(Window { first: i, last: i, opens: launch, closes: launch })
    }
  }

  windows
}

// The index of the trial in the middle of the longest window. Each tie goes to the earlier.
pub fn choose(windows: [Window]) -> Size? {
  longest = try windows.max_by(window => window.last - window.first)
  (longest.first + longest.last) / 2
}
