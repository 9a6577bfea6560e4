// The times and sizes that the chart shows, and the controls that choose them.
import icons { Icon }
import widgets/range_slider { Range }
import ../rules/findings { Stretch }
import ../state/cursors
import ../state/source

// The zoom is counted in this many parts of the whole.
const parts = 1000
const everything = Range { low: 0, high: parts }

var zoom = everything
var is_fitted_to_troughs = false

live whole = Stretch { from: source.extent.from, to: source.extent.to + room_ahead() }

pub live window = Stretch {
  from: time_at(@zoom.low),
  to: max(time_at(max(@zoom.high, @zoom.low + 1)), time_at(@zoom.low) + 1),
}

fn time_at(part: Int) -> Int { @whole.from + @whole.length() * part / parts }
fn part_at(at: Int) -> Int { (at - @whole.from) * parts / @whole.length() }

// There's room on the right for the latest run's forecast, up to half as long again as the
// readings. It doesn't depend on the cursors, since the chart would then shift under a drag.
fn room_ahead() -> Int {
  forecast = source.whole_runs.last()?.forecast else return 0
  most = source.extent.length() / 2
  end = forecast.time_after(1.15 * forecast.days()) else return most
  (end - source.extent.to).clamp(0, most)
}

// These are the megabytes at the bottom and the top of the chart.
pub data Sizes { low: F64, high: F64 }

pub live sizes = if @is_fitted_to_troughs and trough_sizes() is some(near) {
  near
} else {
  all_sizes()
}

// A limit far above the readings is left off the chart, since it would squash them flat.
fn all_sizes() -> Sizes {
  peak = source.recording.peak()
  top = if source.limit is some(limit) and limit <= 3.0 * peak { max(peak, limit) } else { peak }
  Sizes { low: 0.0, high: 1.08 * top }
}

fn trough_sizes() -> Sizes? {
  visible =
    source.runs.flat_map(run => run.troughs.filter(trough => @window.has(trough.reading.at)))
  heights = visible.map(trough => trough.megabytes())
  (low, high) = (try heights.min(), try heights.max())
  padding = max(0.15 * (high - low), 2.0)
  Sizes { low: max(0.0, low - padding), high: high + padding }
}

fn show_all() { @zoom = everything }

task show_all_of_new_data {
  restart on source.sample, @whole

  show_all()
}

pub fn bring_into_view(at: Int) {
  if @window.has(at) { return }
  part = part_at(at)
  @zoom = Range { low: min(@zoom.low, part), high: max(@zoom.high, min(parts, part + 1)) }
}

fn zoom_to_cursors() {
  (low, high) = (part_at(cursors.stretch.from), part_at(cursors.stretch.to))
  padding = 1 + (high - low) / 20
  @zoom = Range { low: max(0, low - padding), high: min(parts, high + padding) }
}

pub view ZoomControls() {
  <div class="row zoom">
    <span class="muted">"Zoom"</span>
    <range_slider.Slider
      aria-label="Times shown"
      low_label="Earliest shown"
      high_label="Latest shown"
      max={parts}
      value={edit @zoom}
    />
    <button class="ghost small" on.click={zoom_to_cursors()}>
      <Icon name={icons.zoom_in}/>"Zoom to cursors"
    </button>
    <button class="ghost small" disabled={@zoom == everything} on.click={show_all()}>
      <Icon name={icons.zoom_out}/>"Show all"
    </button>
    <label><input type="checkbox" checked={edit @is_fitted_to_troughs}/>"Magnify the floor"</label>
  </div>
}
