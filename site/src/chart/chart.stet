// The main chart: memory above, and traffic below on the same times.
import page
import ./cursor_marks { CursorMarks, Selection }
import ./drag
import ./frame { Frame, Scale }
import ./layers {
  Axes, Floors, Jumps, LimitLine, Projection, Restarts, Sawtooth, TrafficStrip, TroughDots,
}
import ./readout { PointerReadout, Readout }
import ./viewport
import ../state/cursors
import ../state/source

const plot_top = 30.0
const plot_bottom = 370.0
const strip_height = 74.0

live up = Scale {
  low: viewport.sizes.low,
  high: viewport.sizes.high,
  start: plot_bottom,
  end: plot_top,
}

pub view Chart() {
  var width = 900.0
  var pointer_x: F64? = none
  live frame = Frame { window: viewport.window, left: 50.0, right: @width - 10.0, up: @up }
  live has_traffic = source.recording.totals.size > 1
  live height = plot_bottom + 26.0 + (if @has_traffic { strip_height } else { 0.0 })

  // The drawing's units are screen pixels, so that its text keeps its size on any screen.
  task measure {
    await page.watch_rect("#chart", rect => {
      if rect is some(box) { @width = max(240.0, box.width.round()) }
    })
  }

  <svg
    id="chart"
    viewBox="0 0 {@width} {@height}"
    role="group"
    aria-label="Memory over time"
    on.pointerdown={drag.press(event)}
    on.pointermove={
      drag.follow(event, @frame)
      @pointer_x = event.x
      cursor_marks.leave_keys()
    }
    on.pointerleave={@pointer_x = none}
    on.pointerup={drag.release(event, @frame)}
    on.pointercancel={drag.cancel()}
  >
    <clipPath id="plot">
      <rect
        x={@frame.left}
        y={plot_top}
        width={@frame.right - @frame.left}
        height={plot_bottom - plot_top}
      />
    </clipPath>
    <Selection frame={@frame} bottom={@height}/>
    <Axes frame={@frame}/>
    <g clip-path="url(#plot)">
      <Sawtooth runs={source.runs} frame={@frame}/>
      <TroughDots runs={source.runs} frame={@frame}/>
      <g class="whole-runs"><Floors findings={source.whole_runs} frame={@frame}/></g>
      <g class="between-cursors"><Floors findings={cursors.findings} frame={@frame}/></g>
      <Jumps findings={source.whole_runs} frame={@frame}/>
      if cursors.finding is some(finding) { <Projection finding={finding} frame={@frame}/> }
    </g>
    <Restarts times={source.recording.restarts} frame={@frame}/>
    if source.limit is some(limit) { <LimitLine limit={limit} frame={@frame}/> }
    if @has_traffic {
      <TrafficStrip totals={source.recording.totals} frame={@frame} bottom={@height - 2.0}/>
    }
    <CursorMarks frame={@frame} bottom={@height}/>
    if cursor_marks.keyed is some(cursor) {
      <Readout at={cursors.time_of(cursor)} frame={@frame}/>
    } else if @pointer_x is some(x) and not drag.is_held {
      <PointerReadout x={x} frame={@frame}/>
    }
  </svg>
}
