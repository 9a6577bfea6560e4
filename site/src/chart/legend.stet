// Says what the chart's marks mean. It only names the kinds of trough that the data has.
import ../rules/troughs { Role }
import ../state/source

pub view Legend() {
  <ul aria-label="Legend">
    <Entry label="Readings"><path class="sawtooth" d="M1 9 9 1V9L17 1"/></Entry>
    for role in Role.all {
      if not source.runs.any(run => run.troughs.any(trough => trough.role() == role)) { continue }
      <Entry label={if role == :steady { "Trough" } else { role.label }}>
        <path class="dots role-{role.name}" d="M13 5h0"/>
      </Entry>
    }
    <Entry label="Floor"><path class="floor" d="M1 5H17"/></Entry>
    <Entry label="Jump"><path class="jump" d="M11 8 15 2"/></Entry>
    <Entry label="Forecast"><path class="forecast" d="M1 5H17"/></Entry>
  </ul>
}

view Entry(label: Str, children: view()) {
  <li><svg viewBox="0 0 18 10" width="18" aria-hidden="true">children()</svg>{label}</li>
}
