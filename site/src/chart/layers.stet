// The layers of the main chart. Each draws just what it's given.
import ./frame { Frame, Scale }
import ./paths { Spot, area_under, dots_at, floor_spots, line_through, sawtooth_spots }
import ../rules/findings { Finding }
import ../rules/readings { Instant, day }
import ../rules/runs { Run }
import ../rules/traffic { Total }
import ../rules/troughs { Role }
import ../words/format

pub view SizeAxis(frame: Frame) {
  for value in frame.up.ticks(44.0) key "{value}" {
    y = frame.y(value)
    <line class="grid" x1={frame.left} x2={frame.right} y1={y} y2={y}/>
    <text class="size-tick" x={frame.left - 8.0} y={y + 4.0} text-anchor="end">
      {format.number(value)}
    </text>
  }
  <text x={frame.left - 8.0} y={frame.top() - 10.0} text-anchor="end">"MB"</text>
}

pub view Axes(frame: Frame) {
  <SizeAxis frame={frame}/>
  for at in frame.time_ticks() {
    if frame.x(at) > frame.right - 12.0 { continue }
    <text class="time-tick" x={frame.x(at)} y={frame.bottom() + 18.0} text-anchor="middle">
      {if at % day == 0 { format.date(at) } else { format.clock(at) }}
    </text>
  }
}

// Each run has a path of its own, so that no line is drawn across a restart either.
pub view Sawtooth(runs: [Run], frame: Frame) {
  for run in runs {
    <path class="sawtooth" d={line_through(sawtooth_spots(run.readings, frame))}/>
  }
}

pub view TroughDots(runs: [Run], frame: Frame) {
  visible = runs.flat_map(run => run.troughs.filter(trough => frame.window.has(trough.reading.at)))

  for role in Role.all {
    spots =
      visible.filter(trough => trough.role() == role).map(it => paths.spot_of(it.reading, frame))
    <path
      class="dots role-{role.name}"
      class.crowded={visible.size > paths.crowd}
      d={dots_at(spots)}
    />
  }
}

pub view Floors(findings: [Finding], frame: Frame) {
  for finding in findings key finding.run_number {
    floor = finding.floor else continue
    <path class="floor" d={line_through(floor_spots(floor, frame))}/>
  }
}

pub view Jumps(findings: [Finding], frame: Frame) {
  for finding in findings key finding.run_number {
    for jump in finding.jumps() key jump.after.at {
      (before, after) = (paths.spot_of(jump.before, frame), paths.spot_of(jump.after, frame))
      <path class="jump" d={line_through([before, after])}/>
      <text class="jump-label" x={after.x + 4.0} y={max(before.y, after.y) + 14.0}>
        "{format.change(jump.megabytes)}"
      </text>
    }
  }
}

pub view Restarts(times: [Instant], frame: Frame) {
  places = times.filter(at => frame.window.has(at)).sorted().map(at => frame.x(at))

  for i, x in places key i {
    <line class="restart" x1={x} x2={x} y1={frame.top()} y2={frame.bottom()}/>
    has_room = (places.get(i + 1) else frame.right) - x > 48.0
    if has_room {
      <text x={x + 5.0} y={frame.bottom() - 7.0}>"restart"</text>
    }
  }
}

pub view LimitLine(limit: F64, frame: Frame) {
  y = frame.y(limit).clamp(frame.top(), frame.bottom() - 20.0)
  arrow = if limit > frame.up.high { " ↑" } else if limit < frame.up.low { " ↓" } else { "" }

  if arrow == "" {
    <line class="limit" x1={frame.left} x2={frame.right} y1={frame.y(limit)} y2={frame.y(limit)}/>
  }
  <text
    class="limit-label"
    x={frame.left + 8.0}
    y={if y - frame.top() > 18.0 { y - 6.0 } else { y + 15.0 }}
  >
    "Limit {format.size(limit)}{arrow}"
  </text>
}

pub view TrafficStrip(totals: [Total], frame: Frame, bottom: F64) {
  rates = paths.traffic_rates(totals, frame)
  busiest = rates.map(rate => rate.per_minute).max() else 0.0
  up = Scale { low: 0.0, high: max(busiest, 1e-9), start: bottom, end: bottom - 58.0 }
  spots =
    rates.map(rate => Spot { x: min(frame.x(rate.at), frame.right), y: up.pixel(rate.per_minute) })

  <line class="grid" x1={frame.left} x2={frame.right} y1={up.end} y2={up.end}/>
  <line class="grid" x1={frame.left} x2={frame.right} y1={bottom} y2={bottom}/>
  <path class="traffic" d={area_under(spots, bottom)}/>
  <text class="busiest" x={frame.left - 8.0} y={up.end + 4.0} text-anchor="end">
    {format.count(busiest)}
  </text>
  <text x={frame.left + 8.0} y={up.end + 15.0}>"Requests a minute"</text>
}

// The line stops at the limit, at the run's restart or at the chart's edge, whichever comes first.
pub view Projection(finding: Finding, frame: Frame) {
  forecast = finding.forecast else return
  crossing = forecast.date()
  last = min(frame.window.to, finding.ended_at.map(at => Int(at)) else frame.window.to)
  end = min(last, crossing else last)

  if end <= forecast.at { return }

  days = F64(end - forecast.at) / F64(day)
  start = Spot { x: frame.x(forecast.at), y: frame.y(forecast.height) }
  tips = [forecast.per_day, forecast.slowest, forecast.fastest].map(per_day => {
    Spot { x: frame.x(end), y: frame.y(forecast.height + per_day * days) }
  })

  <path class="margin" d={line_through([start, tips[1], tips[2]])}/>
  <path class="forecast" d={line_through([start, tips[0]])}/>
  if crossing == end {
    <circle class="crossing" cx={tips[0].x} cy={tips[0].y} r="5"/>
    <text
      class="crossing-label"
      x={min(tips[0].x, frame.right - 22.0)}
      y={tips[0].y - 10.0}
      text-anchor="middle"
    >
      {format.date(end)}
    </text>
  }
}
