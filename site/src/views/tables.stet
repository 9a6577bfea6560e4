// The tabs that hold the two tables.
import widgets/tabs
import ./runs_table { RunsTable }
import ./troughs_table { TroughsTable }

table Listing | label: Str {
  runs        | "Runs"
  troughs     | "Troughs between the cursors"
}

pub view Tables() {
  var listing = Listing.runs

  <div class="stack">
    <tabs.Tabs
      id="tables"
      aria-label="Tables"
      items={Listing.all}
      selected={@listing}
      on.select={@listing = value}
    >
      view label(item) { {item.label} }
    </tabs.Tabs>
    <tabs.Panel id="tables" class="stack">
      match @listing {
        :runs => <RunsTable/>
        :troughs => <TroughsTable/>
      }
    </tabs.Panel>
  </div>
}
