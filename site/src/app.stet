// The page's frame. The rules are in rules/, and the parts of the page are in chart/ and views/.
import icons { Icon }
import widgets/dialog
import widgets/menus
import widgets/toasts
import widgets/tooltips
import ./chart/chart { Chart }
import ./chart/drag
import ./chart/legend { Legend }
import ./chart/viewport { ZoomControls }
import ./input/samples { Sample }
import ./state/source
import ./views/compare_runs { CompareRuns }
import ./views/heading { Heading }
import ./views/method { Method }
import ./views/notices { Notices }
import ./views/paste_dialog { PasteDialog }
import ./views/tables { Tables }
import ./views/time_or_traffic { TimeOrTraffic }
import ./views/verdict { VerdictPanel }

view Page() {
  <div class="shell" on.keydown.escape={drag.cancel()}>
    <header>
      <span class="brand"><Logo/><span class="wide-only">"Memory Sawtooth Inspector"</span></span>
      <div class="row end">
        <SampleMenu/>
        <button class="primary" on.click={paste_dialog.open()}>
          <Icon name={icons.clipboard_paste}/>
          if source.own is none { "Paste your data" } else { "Edit your data" }
        </button>
      </div>
    </header>
    <main class="flow">
      <Heading/>
      <Notices/>
      <div class="workbench">
        <div class="card stack">
          <div class="row">
            <Legend/>
            <small class="muted end">"Drag a cursor, sweep a stretch or click a run."</small>
          </div>
          <Chart/>
          <ZoomControls/>
        </div>
        <VerdictPanel/>
      </div>
      <TimeOrTraffic/>
      <CompareRuns/>
      <Tables/>
      <Method/>
    </main>
    <PasteDialog/>
    <dialog.ConfirmDialog/>
    <toasts.ToastList/>
    <tooltips.Tooltips/>
  </div>
}

view Logo() {
  <svg class="logo" viewBox="0 0 28 24" aria-hidden="true">
    <path d="M2 18 10 7V16L18 5V14L26 3"/>
    <path class="floor" d="M2 22 26 16"/>
  </svg>
}

view SampleMenu() {
  <menus.Menu class="ghost">
    view label() { "Samples" <Icon name={icons.chevron_down}/> }
    for sample in Sample.all {
      <menus.RadioItem
        aria-label={sample.title}
        checked={source.sample == sample}
        on.click={source.open_sample(sample)}
      >
        <span class="two-lines">{sample.title}<small class="muted">{sample.story}</small></span>
      </menus.RadioItem>
    }
    if source.own is not none {
      <menus.RadioItem checked={source.sample is none} on.click={source.reopen_own()}>
        "Back to your readings"
      </menus.RadioItem>
    }
  </menus.Menu>
}
