// Explains how the page reaches its verdicts.
import ../rules/floors { fewest_troughs }

pub view Method() {
  <section>
    <h2>"How it decides"</h2>
    <div class="columns method">
      <Point title="Troughs">
        "A trough is the lowest reading after a clearing, just as it was recorded. "
        "If too many or too few are marked, set the smallest clearing yourself."
      </Point>
      <Point title="Floors">
        "A floor is a line through the troughs of one run, and never crosses a restart. "
        "It leaves out the warm-up, and steps over one-time jumps. "
        "If the pace plainly changes, it starts at the last change."
      </Point>
      <Point title="Time or traffic">
        "The line is fitted against both. Quiet days tell them apart, since a leak in a timer "
        "carries on, and one in a request handler slows down."
      </Point>
      <Point title="Forecasts">
        "A forecast takes at least {fewest_troughs} troughs and a clear rise that isn't fading. "
        "In a run's first day, a rise that has lost over half its pace counts as warm-up. "
        "It assumes that the process runs on as it has."
      </Point>
    </div>
  </section>
}

view Point(title: Str, children: view()) {
  <div><h3>{title}</h3><p class="muted">children()</p></div>
}
