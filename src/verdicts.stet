// Whether a section gave its time, and if not, how much of what's missing is a shortfall.
import ./cutoffs { Cutoff }
import ./extensions { Extension }
import ./history { Closure, History }
import ./timer { Timer, tolerance }

pub type Verdict =
  | given
  | short(Int)
  | short_and_submitted(shortfall: Int, unused: Int)
  | submitted(unused: Int)
  | unfinished(missing: Int)  // The log ends with the section open.
  | not_opened
  | no_allowance

pub fn judge(
  allowed: Int,
  working: Int,
  history: History,
  timer: Timer,
  last_cutoff: Cutoff?,
  granted: [Extension],
) -> Verdict {
  claim (result == :given) == (working >= allowed)
  claim if working < allowed and history.final_closure()?.ending == :locked {
    result is :short(shortfall) and working + shortfall == allowed
  }

  // The office is never asked to make up more than is missing.
  claim if result is :short(shortfall) | :short_and_submitted(shortfall, _) {
    0 < shortfall <= allowed - working
  }

  if working >= allowed { return :given }

  missing = allowed - working
  closure = history.final_closure() else {
    return if history.phase == :open { :unfinished(missing) } else { :not_opened }
  }

  match closure.ending {
    :locked => :short(missing)
    :submitted if timer.left_at(closure.at) is some(left) => {
      if missing - left > tolerance {
        :short_and_submitted(missing - left, left)
      } else {
        :submitted(missing)
      }
    }
    :submitted => {
      shortfall = min(guess_never_offered(history, last_cutoff, granted), missing)
      if shortfall > 0 {
        :short_and_submitted(shortfall, missing - shortfall)
      } else {
        :submitted(missing)
      }
    }
  }
}

// Guesses how much of the time owed at the last cutoff was never offered again, for when the log
// doesn't show the timer. A reopening with no extension is taken to offer all of it, and one with
// extensions to offer only those.
fn guess_never_offered(history: History, last_cutoff: Cutoff?, granted: [Extension]) -> Int {
  cutoff = last_cutoff else return 0
  closures = history.closures
  first = closures.find(cutoff.lock) else panic("a cutoff is one of the closures")
  for index in first + 1..closures.size {
    (closure, next) = (closures[index - 1], closures[index])
    if not granted.any(extension => comes_with_reopening(extension, closure, next)) { return 0 }
  }

  var unoffered = cutoff.owed
  for extension in granted {
    if extension.at >= cutoff.lock.at and extension.outcome != :never_reopened {
      unoffered = max(unoffered - extension.length, 0)
    }
  }

  unoffered
}

// Says whether the extension belongs to the reopening between these two closures. One in the second
// of the next closure came too late for it, unless the section only reopened in that same second.
fn comes_with_reopening(extension: Extension, closure: Closure, next: Closure) -> Bool {
  if extension.at == next.at { return closure.reopening?.at == next.at }
  closure.at <= extension.at < next.at
}
