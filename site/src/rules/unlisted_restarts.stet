// The page can only keep trends apart at the restarts that it's told of. This finds likely others.
import ./runs { Run }
import ./statistics { median }

// Gives the time of each trough that's lower than both of the two before it by a tenth, and by far
// more than troughs usually differ.
pub fn suspect_restarts(run: Run) -> List<Int> {
  if run.troughs.size < 3 { return [] }
  heights = run.troughs.map(trough => trough.megabytes())
  usual = median(List.filled_by(heights.size - 1, i => (heights[i + 1] - heights[i]).abs()))

  var times = List<Int>()
  for i in 2..heights.size {
    before = min(heights[i - 2], heights[i - 1])
    if before - heights[i] > max(0.1 * before, 5.0 * usual) {
      times.push(run.troughs[i].reading.at)
    }
  }

  times
}
