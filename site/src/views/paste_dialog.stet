// The dialog in which people paste their own data.
import browser
import uploads
import widgets/dialog
import ./zone_choice { ZoneChoice }
import ../input/cells { Unit }
import ../input/paste { Parsed, parse }
import ../input/problems { Part, Problem }
import ../rules/traffic { CountKind }
import ../state/drafts { catch_up, set_readings }
import ../state/source { Dataset }
import ../words/format

const problems_shown = 3
const more_lines_listed = 20

var is_open = false

// The draft outlasts the dialog, so that a stray click outside it loses nothing.
var draft = Dataset {}

var set_aside = Dataset {}
var last_seen = Dataset {}
var half_typed_zone: Text? = none

pub fn open() { @is_open = true }

// The draft takes up whatever changes outside the dialog, in this tab or another.
task follow_own_data {
  restart on source.own

  own = source.own else Dataset {}
  @draft = catch_up(@draft, @last_seen, own)
  @last_seen = own
}

fn fill_box(part: Part, text: Str) {
  match part {
    :readings => set_readings(edit @draft, edit @set_aside, text)
    :restarts => @draft.paste.restarts = text
    :requests => @draft.paste.requests = text
  }
}

action forget() {
  skip if running

  if not await dialog.confirm(
    "Remove your data from this browser?",
    accept: "Remove",
    is_destructive: true,
  ) {
    return
  }

  source.forget_own()
  @draft = Dataset {}
  @set_aside = Dataset {}
  @last_seen = Dataset {}
  @half_typed_zone = none
}

pub view PasteDialog() {
  if @is_open {
    <dialog.Dialog class="paste" aria-label="Your data" on.close={@is_open = false}>
      <Form/>
    </dialog.Dialog>
  }
}

view Form() {
  live pasted = @draft.paste
  live parsed = parse(@pasted)
  live is_ready = @parsed.can_be_inspected() and @half_typed_zone is none

  fn inspect() {
    if not @is_ready { return }
    source.open_own(@draft)
    @last_seen = @draft
    @is_open = false
  }

  <form on.submit={inspect()}>
    <hgroup>
      <h2>"Your data"</h2>
      <p>
        "Paste from a CSV file, a spreadsheet or a terminal. It's kept in this browser, and sent nowhere."
      </p>
    </hgroup>
    <TextBox part={:readings} text={@pasted.readings} parsed={@parsed}/>
    <div class="columns">
      <TextBox part={:restarts} text={@pasted.restarts} parsed={@parsed}/>
      <TextBox part={:requests} text={@pasted.requests} parsed={@parsed}/>
    </div>
    <ZoneChoice
      chosen={edit @draft.paste.restart_zone}
      half_typed={edit @half_typed_zone}
      restarts={@parsed.recording.restarts}
    />
    <Choices parsed={@parsed}/>
    if columns_read(@parsed) is some(sentence) {
      <p class="columns-read muted">{sentence}</p>
    }
    <footer>
      <p class="understood muted" role="status">{understood(@parsed)}</p>
      if source.own is not none {
        <button type="button" class="ghost" on.click={forget()}>"Forget my data"</button>
      }
      <button type="button" on.click={@is_open = false}>"Close"</button>
      <button class="primary" disabled={not @is_ready}>"Inspect"</button>
    </footer>
  </form>
}

table title_of(part: Part) -> Str {
  :readings => "Memory readings"
  :restarts => "Restart times"
  :requests => "Request counts"
}

table hint_for(part: Part) -> Str {
  :readings => "A time (ISO 8601 or Unix), the memory in use and, if you have it, a request count."
  :restarts => "One on each line, if there were any. Put # before a note."
  :requests => "A time and a count, if they aren't beside the readings."
}

table example_of(part: Part) -> Str {
  :readings => "time,memory_mb,requests\n2026-12-01 09:00,612.4,1830\n2026-12-01 09:05,640.1,1912"
  :restarts => "2026-12-03 14:21"
  :requests => "2026-12-01 09:00,22104"
}

view TextBox(part: Part, text: Text, parsed: Parsed) {
  var is_unreadable = false

  action open_file(files: List<File>) {
    restart if running

    file = files.first() else return
    contents = await Files.read_text(file)
    @is_unreadable = contents is none
    if contents is some(found) { fill_box(part, found) }
  }

  <uploads.DropZone class="text-box" on.files={open_file(value)}>
    <div class="row">
      <label for="pasted-{part.name}">{title_of(part)}</label>
      <uploads.FileButton
        class="link end"
        aria-label="Open a file of {part.name}"
        multiple={false}
        on.files={open_file(value)}
      >
        "Open a file"
      </uploads.FileButton>
    </div>
    <textarea
      id="pasted-{part.name}"
      placeholder={example_of(part)}
      spellcheck="false"
      value={text}
      on.input={
        @is_unreadable = false
        fill_box(part, value)
      }
    ></textarea>
    <small class="muted">{hint_for(part)}</small>
    if @is_unreadable {
      <small class="danger" role="alert">"That file isn't UTF-8 text."</small>
    }
    <Problems part={part} parsed={parsed}/>
  </uploads.DropZone>
}

view Problems(part: Part, parsed: Parsed) {
  problems = parsed.problems.filter(problem => problem.part == part)

  if problems.is_empty() { return }

  lines = problems.size.with_noun("line", "lines")

  <div class="problems" class.blocking={part == :restarts}>
    <strong>
      if part == :restarts {
        "Mend {lines}, or a trend might be fitted across a restart."
      } else {
        "What can't be read on {lines} will be skipped."
      }
    </strong>
    for i, problem in problems.first_items(problems_shown) key i {
      <p>"Line {problem.line}: {problem.message}."</p>
    }
    if problems.size > problems_shown { <div>{list_lines(problems[problems_shown..])}</div> }
  </div>
}

fn list_lines(problems: [Problem]) -> Text {
  numbers = problems.first_items(more_lines_listed).map(problem => "{problem.line}").join(", ")
  rest = problems.size - more_lines_listed
  ending = if rest > 0 { " and {rest.with_commas()} more" } else { "" }
  "Also {if problems.size == 1 { "line" } else { "lines" }} {numbers}{ending}."
}

view Choices(parsed: Parsed) {
  <div class="columns choices">
    <label>
      "Memory is in"
      <select value={parsed.unit} on.change={@draft.paste.unit = value}>
        for unit in Unit.all { <option value={unit.name}>{unit.label}</option> }
      </select>
    </label>
    <label>
      "Each count is"
      <select value={parsed.count_kind} on.change={@draft.paste.count_kind = value}>
        for kind in CountKind.all { <option value={kind.name}>{kind.label}</option> }
      </select>
    </label>
    <label>"Limit in MB" <input inputmode="decimal" value={edit @draft.limit}/></label>
  </div>
}

// No list of names is complete, so people have to be able to see a wrong choice.
fn columns_read(parsed: Parsed) -> Text? {
  match (parsed.memory_column, parsed.requests_column) {
    (some(memory), some(requests)) => "Memory is read from {memory}, and requests from {requests}."
    (some(memory), none) => "Memory is read from {memory}."
    (none, some(requests)) => "Requests are read from {requests}."
    (none, none) => none
  }
}

// Saying what was read lets people catch a wrong unit or a wrong column before they go on.
fn understood(parsed: Parsed) -> Text {
  readings = parsed.recording.readings
  if readings.size < 2 { return "It takes at least two readings." }
  span = format.span(readings[readings.size - 1].at - readings[0].at)
  peak = format.size(parsed.recording.peak())
  counts = parsed.recording.totals.size.with_noun("request count", "request counts")
  restarts = parsed.recording.restarts.size.with_noun("restart", "restarts")
  "{readings.size.with_commas()} readings over {span}, up to {peak}. {counts} and {restarts}."
}
