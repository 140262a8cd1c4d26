// Turns what the pointer does on the desert into orders. A tap scatters seeds or visits a nest, a
// press that stays still holds up the ants, and a drag or a pinch moves the camera.
import extra/gestures
import ./play
import ./spot { Spot }

const time_to_hold = 250ms

var pointers = gestures.Pointers.new()
var is_holding = false
var has_pinched = false

fn spot_of(event: PointerEvent) -> Spot { Spot(event.x, event.y) }

action hold_soon(spot: Spot) {
  restart if running

  await sleep(time_to_hold)
  @is_holding = true
  play.ask(:hold(spot))
}

fn let_go() {
  hold_soon.stop()
  if replace(edit @is_holding, false) { play.ask(:let_go) }
}

fn press(event: PointerEvent) {
  if event.button != 0 { return }
  @pointers.press(event)
  @has_pinched = @pointers.count() > 1
  if @pointers.count() == 1 { hold_soon(spot_of(event)) } else { let_go() }
}

fn move(event: PointerEvent) {
  motion = @pointers.move(event) else return
  if @is_holding {
    play.ask(:move_hand(spot_of(event)))
  } else {
    hold_soon.stop()

    // Two fingers never lift at once, and the last one's slip shouldn't stop following an ant.
    play.ask(
      :move(if @has_pinched { gestures.Motion { ..motion, pointer_count: 2 } } else { motion })
    )
  }
}

fn lift(event: PointerEvent) {
  if @pointers.lift(event) and not @is_holding { play.ask(:tap(spot_of(event))) }
  let_go()
}

fn cancel(event: PointerEvent) {
  @pointers.cancel(event)
  let_go()
}

pub view Desert() {
  <play.Screen
    role="img"
    aria-label="A desert seen from above, with dozens of harvester ants' nests."
    class.holding={@is_holding}
    on.pointerdown={press(event)}
    on.pointermove={move(event)}
    on.pointerup={lift(event)}
    on.pointercancel={cancel(event)}
    on.contextmenu={if @pointers.count() > 0 { event.prevent_default() }}
    on.wheel.prevent={play.ask(:move(gestures.wheel(event, always_zooms: true)))}
  />
}
