// Warns of flaws in the person's data that could mislead.
import ../rules/unlisted_restarts { suspect_restarts }
import ../state/source
import ../words/format

pub view Notices() {
  if source.is_own_refused {
    <p class="alert warning">
      "Your saved data can't be inspected as it is. Edit your data to see why."
    </p>
  }
  if source.sample is not none { return }
  if source.problem_count > 0 {
    <p class="alert">
      "Something was skipped on {source.problem_count.with_noun("line", "lines")}. Edit your data to see why."
    </p>
  }
  <UnlistedRestarts/>
}

view UnlistedRestarts() {
  var dismissed = List<Int>()
  live suspects = source.runs.flat_map(suspect_restarts)

  first = @suspects.first() else return

  if @suspects == @dismissed { return }

  others = if @suspects.size == 1 {
    ""
  } else {
    " and {(@suspects.size - 1).with_noun("more time", "more times")}"
  }

  <div class="alert warning">
    <div class="row">
      <p>"The floor drops sharply on {format.moment(first)}{others}. Did the process restart?"</p>
      <button class="small" on.click={source.add_restarts(@suspects)}>
        "Yes, split the run there"
      </button>
      <button class="small ghost" on.click={@dismissed = @suspects}>"No"</button>
    </div>
  </div>
}
