// Says from the runs' results which restart made things worse.
import ./outcomes { Compared }

// These are positions in the list of runs. The unbroken row of worse runs goes from `first` to
// `last`, and the runs from `earliest` up to `first` were skipped, so it may have begun with them.
pub type Conclusion =
  | nothing_compared
  | no_worse(last: Int)
  | worse(earliest: Int, first: Int, last: Int)

pub fn conclude(runs: [Compared]) -> Conclusion {
  last = runs.find_last_where(run => run.outcome.is_worse() or run.outcome.is_no_worse())
    else return :nothing_compared
  if runs[last].outcome.is_no_worse() { return :no_worse(last) }

  cleared = runs[..last].find_last_where(
    run => run.outcome == :baseline or run.outcome.is_no_worse()
  ) else panic("a run was compared with no baseline")
  var first = cleared + 1
  while not runs[first].outcome.is_worse() { first += 1 }
  :worse(cleared + 1, first, last)
}
