// The ants that wait in a doorway. Each has a wedge of light in front of her, which is her count.
// It grows toward a thin arc, which is her threshold, and she leaves when it gets there.
import math { pi }
import shading { Quad, Rgba, Vec2, exp, rgb, saturate, sin, smoothstep }
import ../rules/colony { Colony }
import ../rules/door { Ant, Number }
import ./ants { Figure }
import ./nests { crater_radius }
import ./seeds { gold }
import ./stage { Stage, facing, glow, paint }

pub const gauge_start = crater_radius + 1.2

// style.css leaves room for wedges of this length. See visiting_span, in session.stet.
pub const gauge_end = crater_radius + 11

// `fill` runs from 0 to 1.
pub data Gauge { nest: Vec2, outward: Vec2, fill: F32 }

fn readiness(ant: Ant) -> F32 { saturate(F32(ant.count) / F32(ant.threshold)) }

pub fn add_gauges(edit gauges: List<Gauge>, nest: Colony) {
  for place, ant in nest.door.doorway() {
    gauges.push(Gauge { nest: nest.home.at, outward: colony.facing(place), fill: readiness(ant) })
  }
}

pub fn add_waiters(edit figures: List<Figure>, nest: Colony, seconds: F32) {
  for place in 0..nest.door.doorway().size { figures.push(waiter(nest, place, seconds)) }
}

// An ant edges forward and fidgets as her count grows.
fn waiter(nest: Colony, place: Size, seconds: F32) -> Figure {
  ant = nest.door.waiting[place]
  (outward, eagerness) = (colony.facing(place), readiness(ant))
  Figure {
    at: nest.home.at + outward * (8.6 + eagerness * 2),
    heading: outward,
    stride: sin(seconds * 11 + F32(ant.threshold)) * (0.1 + eagerness),
    size: 0.95,
  }
}

// How one ant is drawn, in the doorway or beyond it. It's none while she's below ground.
pub fn figure_of(nest: Colony, number: Number, progress: F32, seconds: F32) -> Figure? {
  if nest.forager(number) is some(ant) { return Figure.of(ant, progress) }
  waiter(nest, try nest.door.doorway().find_where(ant => ant.number == number), seconds)
}

pub fn Gauge.quad(self) -> Quad {
  Quad { center: @nest + @outward * 17, across: @outward * 17, down: @outward.perpendicular() * 15 }
}

pub fn Gauge.color_at(self, at: Vec2, stage: Stage) -> Rgba {
  own = facing(at - @nest, @outward)
  distance = own.length()
  beside = (own.y.abs().atan2(own.x) - pi / door.doorway_size) * distance + 0.7
  tip = gauge_start + (gauge_end - gauge_start) * @fill

  wedge =
    stage.cover(max(beside, max(gauge_start - distance, distance - tip))) * saturate(@fill * 20)
  flame = rgb(1, 0.2, 0.02).mix(rgb(1.4, 1, 0.25), smoothstep(gauge_start - 2, gauge_end, distance))
  mark = stage.line(distance - gauge_end, 0.45) * stage.cover(beside)
  lamplight = exp((own - Vec2 { x: 13, y: 0 }).length() * -0.2)
    * smoothstep(14, 6, (own - Vec2 { x: 16, y: 0 }).length())

  color = paint(glow(gold * (lamplight * @fill * 0.9)), flame, wedge)
  paint(color, rgb(1, 0.85, 0.55), mark * (0.6 - stage.light.night * 0.4))
}
