// What a press on the chart does. It drags a cursor, sweeps out a new stretch or picks a run.
import ./frame { Frame }
import ../rules/findings { Stretch }
import ../state/cursors { Cursor }
import ../state/source

// A press that moves fewer pixels than this is a click.
const slack = 4.0

data Drag {
  pointer: Int,
  pressed_x: F64,
  cursor: Cursor?,
  before: Stretch,
  has_moved: Bool = false,
}

var drag: Drag? = none
pub live is_held = @drag is not none

// A cursor hears its press just before the chart does, and leaves its name here.
var grabbed: Cursor? = none

pub fn grab(cursor: Cursor) { @grabbed = cursor }

pub fn press(event: PointerEvent) {
  cursor = @grabbed.take()
  is_second_finger = @drag is some(held) and held.pointer != event.id
  if event.button != 0 or is_second_finger { return }
  @drag = Drag { pointer: event.id, pressed_x: event.x, cursor, before: cursors.stretch }
}

pub fn follow(event: PointerEvent, frame: Frame) {
  held = @drag else return
  distance = event.x - held.pressed_x
  if held.pointer != event.id or (distance.abs() < slack and not held.has_moved) { return }
  @drag = Drag { ..held, has_moved: true }

  Stretch { from, to } = held.before
  match held.cursor {
    some(:first) => cursors.place(frame.time_at(frame.x(from) + distance), to)
    some(:second) => cursors.place(from, frame.time_at(frame.x(to) + distance))
    none => cursors.place(frame.time_at(held.pressed_x), frame.time_at(event.x))
  }
}

pub fn release(event: PointerEvent, frame: Frame) {
  held = @drag else return
  if held.pointer != event.id { return }
  @drag = none
  if held.has_moved or held.cursor is not none { return }
  run = source.runs.last_where(run => run.start() <= frame.time_at(event.x)) else return
  cursors.select(cursors.stretch_of(run))
}

pub fn cancel() {
  if @drag.take() is some(held) { cursors.select(held.before) }
}
