// Says from the runs' results which restart made things worse.
import ./outcomes { Compared }

// These are positions in the list of runs. The unbroken row of worse runs goes from `first` to
// `last`, and the runs from `earliest` up to `first` were skipped, so it may have begun with them.
pub type Conclusion =
  | nothing_compared
  | no_worse(last: Int)
  | worse(earliest: Int, first: Int, last: Int)

pub fn conclude(runs: [Compared]) -> Conclusion {
  claim match result {
    :nothing_compared => every run in runs { not has_a_say(run) }
    :no_worse(at) => is_last_to_have_a_say(runs, at) and is_cleared(runs[at])
    :worse(earliest, named, latest) => 0 < earliest <= named <= latest
      and is_last_to_have_a_say(runs, latest)
      and is_blamed(runs[named])
      and is_blamed(runs[latest])
      and (runs[earliest - 1].outcome == :baseline or is_cleared(runs[earliest - 1]))
      and every i in earliest..named { not has_a_say(runs[i]) }
      and every i in earliest..latest { not is_cleared(runs[i]) and runs[i].outcome != :baseline }
  }

  last = runs.find_last_where(run => run.outcome.is_worse() or run.outcome.is_no_worse())
    else return :nothing_compared
  if runs[last].outcome.is_no_worse() { return :no_worse(last) }

  cleared = runs[..last].find_last_where(
    run => run.outcome == :baseline or run.outcome.is_no_worse()
  ) else panic("a run was compared with no baseline")
  var first = cleared + 1
  while not runs[first].outcome.is_worse() { first += 1 }
  :worse(cleared + 1, first, last)
}

pub spec fn is_blamed(run: Compared) -> Bool { run.outcome is :grows_faster | :sits_higher }
pub spec fn is_cleared(run: Compared) -> Bool { run.outcome is :sits_lower | :no_change }
spec fn has_a_say(run: Compared) -> Bool { is_blamed(run) or is_cleared(run) }

spec fn is_last_to_have_a_say(runs: [Compared], at: Int) -> Bool {
  0 <= at < runs.size and every i in at + 1..runs.size { not has_a_say(runs[i]) }
}
