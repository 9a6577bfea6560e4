// Draws the cursors, each as a line with a flag that gives its time.
import ./drag
import ./frame { Frame }
import ./viewport
import ../state/cursors { Cursor }
import ../state/source
import ../words/format

const flag_width = 88.0

// This is the cursor that the keys are moving, until it loses the focus or the pointer takes over.
pub var keyed: Cursor? = none

pub fn leave_keys() { @keyed = none }

pub view Selection(frame: Frame, bottom: F64) {
  (left, right) = (x_of(:first, frame), x_of(:second, frame))

  <rect
    class="selection"
    x={left}
    y={frame.top()}
    width={right - left}
    height={bottom - frame.top()}
  />
}

// The flags point away from each other, unless an edge of the chart is in the way.
pub view CursorMarks(frame: Frame, bottom: F64) {
  last_flag = frame.right + 8.0 - flag_width
  first_flag = (x_of(:first, frame) - flag_width).clamp(frame.left, last_flag - flag_width)
  second_flag = max(min(x_of(:second, frame), last_flag), first_flag + flag_width)

  <Mark cursor={:first} flag_x={first_flag} frame={frame} bottom={bottom}/>
  <Mark cursor={:second} flag_x={second_flag} frame={frame} bottom={bottom}/>
}

fn x_of(cursor: Cursor, frame: Frame) -> F64 {
  frame.x(cursors.time_of(cursor)).clamp(frame.left, frame.right)
}

view Mark(cursor: Cursor, flag_x: F64, frame: Frame, bottom: F64) {
  at = cursors.time_of(cursor)

  if not frame.window.has(at) { return }

  x = frame.x(at)

  <g
    class="cursor"
    role="slider"
    tabindex="0"
    aria-label={cursor.label}
    aria-valuemin={source.extent.from}
    aria-valuemax={source.extent.to}
    aria-valuenow={at}
    aria-valuetext={format.moment(at)}
    on.pointerdown={drag.grab(cursor)}
    on.keydown={move_by_key(cursor, event)}
    on.blur={leave_keys()}
  >
    <rect class="grip" x={x - 10.0} y="0" width="20" height={bottom}/>
    <line x1={x} x2={x} y1="6" y2={bottom}/>
    <rect class="flag" x={flag_x} y="2" width={flag_width} height="22" rx="4"/>
    <text x={flag_x + flag_width / 2.0} y="17" text-anchor="middle">{format.moment(at)}</text>
  </g>
}

fn move_by_key(cursor: Cursor, event: KeyEvent) {
  match event.key {
    "ArrowLeft" | "ArrowDown" if event.shift => cursors.move_to_reading(cursor, -1)
    "ArrowRight" | "ArrowUp" if event.shift => cursors.move_to_reading(cursor, 1)
    "ArrowLeft" | "ArrowDown" => cursors.move_to_trough(cursor, -1)
    "ArrowRight" | "ArrowUp" => cursors.move_to_trough(cursor, 1)
    "PageDown" => cursors.move_to_trough(cursor, -10)
    "PageUp" => cursors.move_to_trough(cursor, 10)
    "Home" => cursors.move_to(cursor, source.extent.from)
    "End" => cursors.move_to(cursor, source.extent.to)
    else => return
  }

  @keyed = cursor
  viewport.bring_into_view(cursors.time_of(cursor))
  event.prevent_default()
}
