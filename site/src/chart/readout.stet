// Shows the reading under the pointer, or under a cursor that the keys are moving.
import ./frame { Frame }
import ./paths { Spot, spot_of }
import ../rules/readings { Reading }
import ../state/source
import ../words/format

const box_width = 176.0
const box_height = 58.0

// A trough within this many pixels is preferred to the readings around it.
const reach = 8.0

data Pick { reading: Reading, kind: Text }

fn pick_at(at: Int, furthest: Int) -> Pick? {
  troughs = source.runs.flat_map(
    run => run.troughs.filter(trough => distance(trough.reading, at) <= furthest)
  )
  if troughs.min_by(trough => distance(trough.reading, at)) is some(trough) {
    return Pick { reading: trough.reading, kind: "Trough" }
  }

  if not source.extent.has(at) { return none }
  Pick {
    reading: try source.recording.readings.min_by(reading => distance(reading, at)),
    kind: "Reading",
  }
}

fn distance(reading: Reading, at: Int) -> Int { (reading.at - at).abs() }

pub view PointerReadout(x: F64, frame: Frame) {
  at = frame.time_at(x)

  <Readout at={at} furthest={frame.time_at(x + reach) - at} frame={frame}/>
}

pub view Readout(at: Int, frame: Frame, furthest: Int = 0) {
  pick = pick_at(at, furthest) else return

  if not frame.window.has(pick.reading.at) { return }

  spot = spot_of(pick.reading, frame)

  <g class="readout">
    <circle cx={spot.x} cy={spot.y} r="6" clip-path="url(#plot)"/>
    <Label reading={pick.reading} kind={pick.kind} spot={spot} frame={frame}/>
  </g>
}

// This is for a drawing that places a reading by something other than its time.
pub view ReadoutAt(spot: Spot, reading: Reading, kind: Str, frame: Frame) {
  <g class="readout">
    <circle cx={spot.x} cy={spot.y} r="6"/>
    <Label reading={reading} kind={kind} spot={spot} frame={frame}/>
  </g>
}

view Label(reading: Reading, kind: Str, spot: Spot, frame: Frame) {
  left = (spot.x - box_width / 2.0).clamp(frame.left, frame.right - box_width)
  fits_below = spot.y + 14.0 + box_height <= frame.bottom()
  wanted_top = if fits_below { spot.y + 14.0 } else { spot.y - 14.0 - box_height }
  top = wanted_top.clamp(frame.top(), frame.bottom() - box_height)

  <rect x={left} y={top} width={box_width} height={box_height} rx="6"/>
  <text class="size" x={left + 10.0} y={top + 19.0}>{exact_size(reading)}</text>
  <text x={left + 10.0} y={top + 35.0}>{format.exact_moment(reading.at)}</text>
  <text x={left + 10.0} y={top + 50.0}>"{kind} on line {reading.line}"</text>
}

pub fn exact_size(reading: Reading) -> Text { "{format.exactly(reading.megabytes.round_to(6))} MB" }
