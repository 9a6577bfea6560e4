// The choice of the zone that the restart times are in.
import text_search
import widgets/combobox
import ../input/zones { utc, zone_names }
import ../rules/readings { Instant }
import ../words/format

// `half_typed` is what's in the field while that isn't the name of a zone.
pub view ZoneChoice(edit chosen: Text, edit half_typed: Text?, restarts: [Instant]) {
  // Until something is typed, every zone is offered.
  var is_searching = false
  live text = @half_typed else @chosen
  live words = if @is_searching or @half_typed is not none { spaced(@text) } else { "" }
  live names = zone_names()
  live matches = @names.filter(name => text_search.contains(spaced(name), @words))

  fn fill(name: Str) {
    if @names.has(name) {
      @chosen = name
      @half_typed = none
    } else {
      @half_typed = name
    }
  }

  <div class="row zone-choice">
    <label for="restart-zone">"Restart times are in"</label>
    <combobox.Combobox
      id="restart-zone"
      aria-describedby="restart-zone-check"
      placeholder="A city, such as Berlin"
      spellcheck="false"
      popup_label="Time zones"
      text={@text}
      options={@matches}
      on.input={
        @is_searching = true
        fill(value)
      }
      on.pick={fill(value)}
      on.blur={@is_searching = false}
    >
      view row(name) { {name} }
    </combobox.Combobox>
    <small id="restart-zone-check" class="muted" aria-live="polite">
      if @half_typed is not none {
        "Choose a zone from the list."
      } else if @chosen != utc and restarts.min() is some(at) {
        "The earliest restart is at {format.clock(at)} UTC on {format.date(at)}."
      }
    </small>
  </div>
}

// This lets "new york" find America/New_York.
fn spaced(name: Str) -> Text { name.trim().replace("_", " ") }
