// Builds SVG paths. One path holds a whole series, which keeps the page quick with many readings.
import ./frame { Frame }
import ../rules/floors { Floor }
import ../rules/readings { Reading, minute }
import ../rules/traffic { Total, total_at }

pub data Spot { x: F64, y: F64 }

// More dots than this are drawn small, or they would run together.
pub const crowd = 400

pub fn line_through(spots: [Spot]) -> Text {
  if spots.is_empty() { "" } else { "M" + spots.map(written).join("L") }
}

// A stroke of no length, with round ends, draws a dot.
pub fn dots_at(spots: [Spot]) -> Text { spots.map(spot => "M{written(spot)}h0").join("") }

pub fn area_under(spots: [Spot], bottom: F64) -> Text {
  first = spots.first() else return ""
  "{line_through(spots)}V{bottom.to_fixed(1)}H{first.x.to_fixed(1)}Z"
}

fn written(spot: Spot) -> Text { "{spot.x.to_fixed(1)},{spot.y.to_fixed(1)}" }

pub fn spot_of(reading: Reading, frame: Frame) -> Spot {
  Spot { x: frame.x(reading.at), y: frame.y(reading.megabytes) }
}

// Keeps only the lowest and highest reading in each column of pixels, so no tooth is blunted.
pub fn sawtooth_spots(readings: [Reading], frame: Frame) -> List<Spot> {
  first = readings.partition_point(reading => reading.at < frame.window.from)
  end = readings.partition_point(reading => reading.at <= frame.window.to)
  visible = readings[max(0, first - 1)..min(readings.size, end + 1)]
  column_time = max(1, frame.time_at(frame.left + 1.0) - frame.window.from)

  var spots = List<Spot>()
  for column in visible.chunks_by(reading => reading.at / column_time) {
    low = column.min_by(reading => reading.megabytes) else continue
    high = column.max_by(reading => reading.megabytes) else continue
    spots.push(spot_of(if low.at < high.at { low } else { high }, frame))
    if low.at != high.at {
      spots.push(spot_of(if low.at < high.at { high } else { low }, frame))
    }
  }

  spots
}

pub fn floor_spots(floor: Floor, frame: Frame) -> List<Spot> {
  heights = floor.line().heights
  List.filled_by(heights.size, i => Spot {
    x: frame.x(floor.troughs[i].reading.at),
    y: frame.y(heights[i]),
  })
}

pub data Rate { at: Int, per_minute: F64 }

// Averages the traffic over every three pixels.
pub fn traffic_rates(totals: [Total], frame: Frame) -> List<Rate> {
  step = max(1, frame.time_at(frame.left + 3.0) - frame.window.from)
  var rates = List<Rate>()
  for from in frame.window.from..frame.window.to by step {
    before = total_at(totals, from) else continue
    after = total_at(totals, from + step) else continue
    rates.push(Rate { at: from + step / 2, per_minute: (after - before) * F64(minute) / F64(step) })
  }

  rates
}
