// Plots the same troughs against time and against traffic, so the verdict can be checked by eye.
import ../chart/frame { Scale }
import ../chart/paths { Spot, dots_at, line_through }
import ../rules/floors { Floor, points_by_time, points_by_traffic }
import ../rules/line { Line, Point }
import ../state/cursors
import ../words/format

pub view TimeOrTraffic() {
  <section>
    <hgroup>
      <h2>"Time or traffic?"</h2>
      <p>
        "The floor's troughs, with any jumps taken out. They line up best against what drives them."
      </p>
    </hgroup>
    if cursors.finding?.floor is some(floor) {
      <Plots floor={floor}/>
    } else if cursors.finding?.verdict == :warming_up {
      <p class="empty">"There's no floor to plot until the warm-up is over."</p>
    } else if cursors.finding?.bend is not none {
      <p class="empty">"There are too few troughs to plot since the pace changed."</p>
    } else {
      <p class="empty">"There's no floor between the cursors. Move them further apart."</p>
    }
  </section>
}

view Plots(floor: Floor) {
  <div class="columns">
    <Plot
      id="by-time"
      title="Against time"
      points={points_by_time(floor.troughs)}
      fit={floor.by_time}
      slope="{format.change(floor.by_time.slope)} a day"
      extent={format.duration(floor.days())}
      is_better={floor.driver == :time}
    />
    if floor.by_traffic is some(fit) {
      points = points_by_traffic(floor.troughs)
      <Plot
        id="by-traffic"
        title="Against traffic"
        points={points}
        fit={fit}
        slope="{format.change_per_request(fit.slope)} a request"
        extent="{format.count(points[points.size - 1].x)} requests"
        is_better={floor.driver == :traffic}
      />
    } else if floor.driver == :unknown {
      <p class="empty">"Add request counts that cover this stretch to see it against traffic."</p>
    } else {
      <p class="empty">"No requests came in this stretch."</p>
    }
  </div>
}

view Plot(
  title: Str,
  points: [Point],
  fit: Line,
  slope: Str,
  extent: Str,
  is_better: Bool,
  ...figure,
) {
  (troughs, fitted) = place(points, fit)
  is_crowded = troughs.size > paths.crowd

  <figure class="card" ...>
    <figcaption class="row">
      <h3>{title}</h3>
      if is_better { <span class="badge primary">"Better fit"</span> }
      <span class="figures end">"{slope}, typical miss {format.size(fit.scatter)}"</span>
    </figcaption>
    <svg
      viewBox="0 0 600 200"
      preserveAspectRatio="none"
      role="img"
      aria-label="Troughs and their line"
    >
      if not is_crowded {
        misses = List.filled_by(troughs.size, i => line_through([troughs[i], fitted[i]]))
        <path class="misses" d={misses.join("")}/>
      }
      <path class="dots role-steady" class.crowded={is_crowded} d={dots_at(troughs)}/>
      <path class="floor" d={line_through([fitted[0], fitted[fitted.size - 1]])}/>
    </svg>
    <div class="row figures"><span>"0"</span><span class="extent end">{extent}</span></div>
  </figure>
}

// Gives where each trough is drawn, and where the line passes it.
fn place(points: [Point], fit: Line) -> (List<Spot>, List<Spot>) {
  on_line = points.map(point => fit.slope * point.x)
  actual = fit.without_steps(points).map(point => point.y)
  all = on_line + actual
  across = Scale { low: 0.0, high: points[points.size - 1].x, start: 0.0, end: 600.0 }

  // The added half megabytes keep rounding errors on a level floor from filling the plot.
  up = Scale {
    low: (all.min() else 0.0) - 0.5,
    high: (all.max() else 0.0) + 0.5,
    start: 200.0,
    end: 0.0,
  }

  xs = points.map(point => across.pixel(point.x))
  troughs = List.filled_by(xs.size, i => Spot { x: xs[i], y: up.pixel(actual[i]) })
  fitted = List.filled_by(xs.size, i => Spot { x: xs[i], y: up.pixel(on_line[i]) })
  (troughs, fitted)
}
