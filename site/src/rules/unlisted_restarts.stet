// The page can only keep trends apart at the restarts that it's told of. This finds likely others.
import ./runs { Run }

// Gives the time of each trough that's a tenth lower than both of the two before it.
pub fn suspect_restarts(run: Run) -> List<Int> {
  var times = List<Int>()
  for i in 2..run.troughs.size {
    before = min(run.troughs[i - 2].megabytes(), run.troughs[i - 1].megabytes())
    if run.troughs[i].megabytes() < 0.9 * before { times.push(run.troughs[i].reading.at) }
  }

  times
}
