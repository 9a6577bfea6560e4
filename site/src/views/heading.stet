// Names the data that's open, and holds its two settings.
import ../state/source { Setting }
import ../words/format

pub view Heading() {
  readings = source.recording.readings.size.with_noun("reading", "readings")
  runs = source.runs.size.with_noun("run", "runs")

  <header>
    <hgroup>
      if source.sample is some(sample) {
        <h1>"{sample.title} " <span class="badge">"Simulated sample"</span></h1>
      } else {
        <h1>"Your readings"</h1>
      }
      <p>"{readings} over {format.span(source.extent.length())}, in {runs}. Times are in UTC."</p>
    </hgroup>
    <div class="row settings">
      <Megabytes
        label="Smallest clearing"
        blank="auto"
        size={source.smallest_clearing}
        on.change={source.set_smallest_clearing(value)}
      />
      <Megabytes
        label="Memory limit"
        blank="none"
        size={source.limit}
        on.change={source.set_limit(value)}
      />
    </div>
  </header>
}

view Megabytes(label: Str, blank: Str, size: Setting?, on.change: Setting?) {
  <label class="setting">
    {label}
    <span class="input">
      <input
        aria-label={label}
        inputmode="decimal"
        placeholder={blank}
        value={size}
        on.change={on.change(value)}
      />
      <span>"MB"</span>
    </span>
  </label>
}
