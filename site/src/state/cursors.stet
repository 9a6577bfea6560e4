// The two cursors, and what's found between them.
import ./source
import ../rules/findings { Stretch, examine }
import ../rules/forecasts { Outlook }

pub live stretch = Stretch { from: source.runs[source.runs.size - 1].start(), to: source.extent.to }
pub live findings = examine(source.runs, @stretch, Outlook { limit: source.limit })

// Where the cursors span restarts, the latest run that has a floor is the one to talk about.
pub live finding = @findings.last_where(found => found.floor is not none) else @findings.last()
