// A nest's traffic over the last day. The ants outside hardly change during a hold, so it also
// shows what goes through the door.
import ../rules/colony { population }
import ../traffic { Sample, seconds_kept }

// The lines are scaled to their peak, but a trickle shouldn't look like a rush.
const least_peak = 10

pub view TrafficChart(samples: [Sample]) {
  start = seconds_kept - samples.size
  peak = max(samples.map(it => max(it.loaded_returns, it.departures)).max() else 0, least_peak)
  latest = samples.last() else Sample {}

  <figure>
    <svg
      class="chart"
      viewBox="0 0 {seconds_kept - 1} {population}"
      preserveAspectRatio="none"
      role="img"
      aria-label="A chart of the traffic. Seconds with ants held: {samples.count(it => it.was_held)}. In the latest second, loaded returns: {latest.loaded_returns}, departures: {latest.departures}."
    >
      <polygon points={outline(samples.map(it => it.outside))}/>
      for k, sample in samples if sample.was_held key k {
        <rect x={F64(start + k) - 0.5} width="1" height={population}/>
      }
      <polyline class="departures" points={line(samples.map(it => it.departures), peak)}/>
      <polyline class="returns" points={line(samples.map(it => it.loaded_returns), peak)}/>
    </svg>
    <figcaption>
      "Over the last day: "<span class="key outside">"ants outside"</span>" "
      <span class="key held">"ants held"</span><br/>
      <span class="key returns">"loaded returns"</span>" "
      <span class="key departures">"departures"</span>" (0–{peak} a second)"
    </figcaption>
  </figure>
}

// The corners of the area under the traffic, with the latest second at the right.
fn outline(samples: [Int]) -> Text {
  "{seconds_kept - samples.size},{population} {line(samples, population)} {seconds_kept - 1},{population}"
}

fn line(samples: [Int], peak: Int) -> Text {
  start = seconds_kept - samples.size
  List
    .filled_by(samples.size, k => "{start + k},{population - samples[k] * population / peak}")
    .join(" ")
}

expect outline([0, 10, 128]) == "77,128 77,128 78,118 79,0 79,128"
expect line([0, 5, 20], 20) == "77,128 78,96 79,0"
