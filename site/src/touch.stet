// Turns what the pointer does on the desert into orders.
import extra/gestures
import ./play

var pointers = gestures.Pointers.new()

fn move(event: PointerEvent) {
  if @pointers.move(event) is some(motion) { play.ask(:move(motion)) }
}

pub view Desert() {
  <play.Screen
    role="img"
    aria-label="A desert seen from above, with dozens of harvester ants' nests."
    on.pointerdown={if event.button == 0 { @pointers.press(event) }}
    on.pointermove={move(event)}
    on.pointerup={@pointers.lift(event)}
    on.pointercancel={@pointers.cancel(event)}
    on.wheel.prevent={play.ask(:move(gestures.wheel(event, always_zooms: true)))}
  />
}
