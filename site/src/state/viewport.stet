// The times and sizes that the chart has room for.
import ./source
import ../rules/findings { Stretch }

// There's room on the right for the latest run's forecast, up to half as long again as the
// readings. It doesn't depend on the cursors, since the chart would then shift under a drag.
pub live whole = Stretch { from: source.extent.from, to: source.extent.to + room_ahead() }

fn room_ahead() -> Int {
  forecast = source.whole_runs.last()?.forecast else return 0
  most = source.extent.length() / 2
  end = forecast.time_after(1.15 * forecast.days()) else return most
  (end - source.extent.to).clamp(0, most)
}
