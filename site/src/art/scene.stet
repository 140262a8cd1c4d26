// Draws one frame, from the ground up.
import browser
import gpu
import graphics { Frame, Grid, RenderPass }
import shading { black }
import ../rules/clock
import ../rules/colony
import ../rules/forager
import ../rules/wind
import ../session { Session }
import ../trails
import ../watching/sparks
import ./ants { Figure }
import ./doorway { Gauge }
import ./flash { Flash }
import ./flowers { Flower }
import ./light { Light }
import ./nests { Nest }
import ./paint { Mark }
import ./sand
import ./seeds
import ./shade { Shade }
import ./shrubs { Leaf }
import ./stage { Stage }
import ./weather

// Sparks are drawn while the window's shorter side shows fewer of the desert's units than this.
const close_up: F32 = 400

pub fn draw(session: Session, canvas: HTMLCanvasElement) {
  frame = Frame.new(canvas)
  stage = stage_for(session, frame.width)
  frame.render_to_screen(black, (edit pass) => {
    pass.camera = stage.view
    draw_sand(edit pass, session, stage)
    draw_nests(edit pass, session, stage)
    draw_gauges(edit pass, session, stage)
    draw_shrubs(edit pass, session, stage)
    draw_flowers(edit pass, session, stage)
    draw_hand(edit pass, session, stage)
    draw_seeds(edit pass, session, stage)
    draw_ants(edit pass, session, stage)
    draw_sparks(edit pass, session, stage)
    draw_weather(edit pass, session, stage)
    draw_paint(edit pass, session, stage)
  })
}

fn stage_for(session: Session, pixels_across: Int) -> Stage {
  view = session.camera.view()
  days = session.ticks() / clock.day_length
  Stage {
    view,
    pixel: view.size.x / F32(pixels_across),
    seconds: F32(session.ticks() / clock.ticks_per_second),
    light: Light.at(F32(days - days.floor())),
  }
}

fn draw_sand(edit pass: RenderPass, session: Session, stage: Stage) {
  var wear = Grid.filled(trails.columns, trails.rows, F32(0))
  wear.cells = gpu.Buffer.of(session.trails.wear)
  pass.fill(pixel => {
    at = pixel.position_2d()
    sand.color_at(at, sand.wear_at(wear, at), stage)
  })
}

fn draw_nests(edit pass: RenderPass, session: Session, stage: Stage) {
  colonies = session.desert.colonies
  pass.draw_quads(
    gpu.Buffer.of(List.filled_by(colonies.size, k => Nest.of(colonies[k], session.visited == k))),
    :premultiplied,
    nest => nest.quad(),
    (pixel, nest) => nest.color_at(pixel.position_2d(), stage),
  )
}

fn draw_gauges(edit pass: RenderPass, session: Session, stage: Stage) {
  var gauges = List<Gauge>()
  for nest in session.desert.colonies {
    if stage.shows(nest.home.at, 40) { doorway.add_gauges(edit gauges, nest) }
  }

  pass.draw_quads(
    gpu.Buffer.of(gauges),
    :premultiplied,
    gauge => gauge.quad(),
    (pixel, gauge) => gauge.color_at(pixel.position_2d(), stage),
  )
}

fn draw_shrubs(edit pass: RenderPass, session: Session, stage: Stage) {
  var visible = List<Leaf>()
  for shrub in session.desert.shrubs {
    if stage.shows(shrub.at, 90) {
      shrubs.add_leaves(edit visible, shrub, session.desert.now, stage.seconds)
    }
  }

  leaves = gpu.Buffer.of(visible)
  pass.draw_quads(
    leaves,
    :premultiplied,
    leaf => leaf.shadow(stage).quad(stage),
    (pixel, leaf) => leaf.shadow(stage).shadow_at(pixel.position_2d(), stage),
  )
  pass.draw_quads(
    leaves,
    :premultiplied,
    leaf => leaf.quad(stage),
    (pixel, leaf) => leaf.color_at(pixel.position_2d(), stage),
  )
}

// All the leaves go first, so that none hides a neighbor's bloom.
fn draw_flowers(edit pass: RenderPass, session: Session, stage: Stage) {
  plants = session.desert.meadow.flowers.filter(plant => stage.shows(plant.at, 12))
  flowers = gpu.Buffer.of(plants.map(plant => Flower.of(plant, session.ticks())))
  pass.draw_quads(
    flowers,
    :premultiplied,
    flower => flower.quad(),
    (pixel, flower) => flower.leaves_at(pixel.position_2d(), stage),
  )
  pass.draw_quads(
    flowers,
    :premultiplied,
    flower => flower.quad(),
    (pixel, flower) => flower.bloom_at(pixel.position_2d(), stage),
  )
}

fn draw_hand(edit pass: RenderPass, session: Session, stage: Stage) {
  held = session.desert.hand else return
  pass.draw_quads(
    gpu.Buffer.of([Shade.of(held, session.ticks())]),
    :premultiplied,
    shade => shade.quad(),
    (pixel, shade) => shade.color_at(pixel.position_2d(), stage),
  )
}

fn draw_seeds(edit pass: RenderPass, session: Session, stage: Stage) {
  pass.draw_quads(
    gpu.Buffer.of(seeds.grains(session.desert, session.ticks(), stage)),
    :premultiplied,
    grain => grain.quad(stage),
    (pixel, grain) => grain.color_at(pixel.position_2d(), stage),
  )
}

fn draw_ants(edit pass: RenderPass, session: Session, stage: Stage) {
  var figures = List<Figure>()
  for nest in session.desert.colonies {
    doorway.add_waiters(edit figures, nest, stage.seconds)
    for ant in nest.outside { figures.push(Figure.of(ant, F32(session.unspent))) }
  }

  figures.retain(figure => stage.shows(figure.at, 14))
  pass.draw_quads(
    gpu.Buffer.of(figures),
    :premultiplied,
    figure => figure.quad(),
    (pixel, figure) => figure.color_at(pixel.position_2d(), stage),
  )
}

fn draw_sparks(edit pass: RenderPass, session: Session, stage: Stage) {
  if min(stage.view.size.x, stage.view.size.y) >= close_up { return }
  var flashes = List<Flash>()
  for spark in session.sparks.lit {
    nest = session.desert.colonies[spark.ant.nest]
    if not stage.shows(nest.home.at, 40) { continue }
    her = doorway.figure_of(nest, spark.ant.number, F32(session.unspent), stage.seconds)
      else continue
    flashes.push(Flash {
      from: nest.home.at + colony.facing(spark.entrance) * forager.doorway_radius,
      at: her.at,
      left: 1 - F32(session.ticks() - F64(spark.since)) / sparks.lifetime,
    })
  }

  pass.draw_quads(
    gpu.Buffer.of(flashes),
    :premultiplied,
    flash => flash.quad(),
    (pixel, flash) => flash.color_at(pixel.position_2d(), stage),
  )
}

fn draw_weather(edit pass: RenderPass, session: Session, stage: Stage) {
  pass.draw_quads(
    gpu.Buffer.of(wind.devils(session.ticks() / clock.ticks_per_second)),
    :premultiplied,
    devil => weather.quad_of(devil),
    (pixel, devil) => weather.devil_at(devil, pixel.position_2d(), stage),
  )
  pass.fill_with_alpha(
    :multiply,
    pixel => weather.tint_at(pixel.position_2d(), pixel.uv, stage).opaque(),
  )
}

// This goes over the weather, so that no cloud or dust devil hides a painted ant.
fn draw_paint(edit pass: RenderPass, session: Session, stage: Stage) {
  point = stage.view.size.x / F32(session.camera.width)
  marks = session.paints.ants.map(ant => {
    nest = session.desert.colonies[ant.nest]
    figure = doorway.figure_of(nest, ant.watch.number, F32(session.unspent), stage.seconds)
    Mark.of(ant.color, figure, nest.home.at, point)
  })

  pass.draw_quads(
    gpu.Buffer.of(marks),
    :premultiplied,
    mark => mark.quad(),
    (pixel, mark) => mark.color_at(pixel.position_2d(), stage),
  )
}
