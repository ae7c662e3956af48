// Finds the runs of clear trials, and chooses a launch from them.
import ./track { Track }
import ./trial { Trial }
import ./units { Time }

// The first and last of a run of clear trials with no fixed pig's launch between them, by their
// indexes and their launches.
pub data Window { first: Size, last: Size, opens: Time, closes: Time }

pub fn find_all(trials: [Trial], fixed: [Track]) -> List<Window> {
  claim every found in result { is_a_window(found, trials, fixed, trials.size) }
  claim every i in 1..result.size { result[i - 1].last < result[i].first }
  claim every i, tried in trials {
    if tried.outcome == :clear {
      any found in result { found.first <= i <= found.last }
    }
  }

  // A window can only hold a fixed pig's launch if a clear trial has that very time.
  claim every found in result {
    every other in fixed {
      if found.opens <= other.start.time <= found.closes {
        any tried in trials {
          tried.outcome == :clear and tried.pig.launch == other.start.time
        }
      }
    }
  }

  var windows = List<Window>()
  for i, tried in trials {
    invariant every n in 1..windows.size { windows[n - 1].last < windows[n].first }
    invariant if i > 0 and trials[i - 1].outcome == :clear {
      windows.size > 0 and windows[windows.size - 1].last == i - 1
    }

    if tried.outcome != :clear { continue }
    launch = tried.pig.launch
    if i > 0
        and trials[i - 1].outcome == :clear
        and not fixed.any(other => trials[i - 1].pig.launch < other.start.time < launch) {
      windows[windows.size - 1].last = i
      windows[windows.size - 1].closes = launch
    } else {
      windows.push(Window { first: i, last: i, opens: launch, closes: launch })
    }
  }

  windows
}

// Among the first `count` trials, it's a run of clear ones that can't be made longer.
spec fn is_a_window(found: Window, trials: [Trial], fixed: [Track], count: Int) -> Bool {
  found.first <= found.last < count <= trials.size
    and found.opens == trials[found.first].pig.launch
    and found.closes == trials[found.last].pig.launch
    and (every i in found.first..=found.last { trials[i].outcome == :clear })
    and (every i in found.first..found.last { not is_split_after(i, trials, fixed) })
    and (found.first == 0
      or trials[found.first - 1].outcome != :clear
      or is_split_after(found.first - 1, trials, fixed))
    and (found.last == count - 1
      or trials[found.last + 1].outcome != :clear
      or is_split_after(found.last, trials, fixed))
}

// A fixed pig is launched between this trial and the next.
spec fn is_split_after(i: Int, trials: [Trial], fixed: [Track]) -> Bool {
  0 <= i < trials.size - 1 and any other in fixed {
    trials[i].pig.launch < other.start.time and other.start.time < trials[i + 1].pig.launch
  }
}

// The index of the trial in the middle of the longest window. Each tie goes to the earlier.
pub fn choose(windows: [Window]) -> Size? {
  claim (result is none) == windows.is_empty()
  claim if result is some(middle) {
    any n, found in windows {
      is_first_longest(windows, n) and 0 <= (found.last - middle) - (middle - found.first) <= 1
    }
  }

  longest = try windows.max_by(window => window.last - window.first)
  (longest.first + longest.last) / 2
}

spec fn is_first_longest(windows: [Window], n: Int) -> Bool {
  0 <= n < windows.size and every i, other in windows {
    (length, best) = (other.last - other.first, windows[n].last - windows[n].first)
    if i < n { length < best } else { length <= best }
  }
}
