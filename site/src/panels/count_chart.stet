// One ant's count over twenty seconds, against her threshold.
import ../watching/watch { Reading, readings_kept }
import ./figures { count_of, tallest_count }

// The chart is a unit across for each tick. The sisters who passed her are marked above `top`.
const top = 40
const bottom = 160

pub view CountChart(readings: [Reading], threshold: Size, caption: Str) {
  peak = readings.map(reading => reading.count).max() else 0
  (tallest, start) = (max(peak, tallest_count), readings_kept - readings.size)
  (loaded, empty_handed) = (readings.sum(it => it.loaded), readings.sum(it => it.empty_handed))
  line = height_of(threshold, tallest)

  <figure>
    <svg
      class="counts"
      viewBox="-12 0 {readings_kept + 24} {bottom + 10}"
      role="img"
      aria-label="Her count peaked at {count_of(peak, threshold)}. Sisters who passed her: {loaded} loaded, {empty_handed} empty-handed."
    >
      <line class="threshold" x1="0" x2={readings_kept} y1={line} y2={line}/>
      <polyline points={curve(readings, tallest)}/>
      <circle
        class="latest"
        cx={readings_kept - 1}
        cy={height_of(readings.last()?.count else 0, tallest)}
        r="6"
      />
      for k, reading in readings if reading.loaded + reading.empty_handed > 0 key k {
        if reading.loaded > 0 { <circle class="loaded" cx={start + k} cy="13" r="8"/> }
        if reading.empty_handed > 0 {
          <circle class="empty-handed" cx={start + k} cy="30" r="7"/>
        }
      }
    </svg>
    <figcaption>
      "{caption} Sisters who passed: "
      <span class="key loaded">"loaded"</span>" "
      <span class="key empty-handed">"empty-handed"</span>
    </figcaption>
  </figure>
}

fn height_of(count: Int, tallest: Int) -> Int { bottom - count * (bottom - top) / tallest }

// The latest tick is at the right.
fn curve(readings: [Reading], tallest: Int) -> Text {
  start = readings_kept - readings.size
  List
    .filled_by(readings.size, k => "{start + k},{height_of(readings[k].count, tallest)}")
    .join(" ")
}

expect curve([Reading { count: 0 }, Reading { count: 1100 }, Reading { count: 2200 }], 2200)
  == "597,160 598,100 599,40"
