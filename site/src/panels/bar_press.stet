// A press on a waiting ant's bar. By the release the bar may be her sister's, or be gone with its
// whole panel, so the press is remembered here, and the document hears how it ends.
import browser
import page { Rect }
import ../play
import ../spot { Spot }
import ../watching/paints { Name }

// A finger that rolls this many pixels has still tapped, even if that takes it off the bar.
const finger_slip = 15.0

// `bar` is where her bar and its number were, and `slip` is how far the pointer may stray from
// `start` besides. All are in the window's pixels.
data Press { her: Name, bar: Rect, start: Spot, slip: F64 }

// By their pointers' ids.
var presses = Map<Int, Press>()

pub fn begin(her: Name, event: PointerEvent) {
  if event.button != 0 { return }
  tag = page.rect(".doorway .tag") else panic("every bar has a number under it")
  start = Spot(event.client_x, event.client_y)
  corner = start - Spot(event.x, event.y)
  bar = Rect { x: corner.x, y: corner.y, width: event.width, height: tag.y + tag.height - corner.y }
  @presses[event.id] = Press { her, bar, start, slip: if event.touch { finger_slip } else { 0 } }
}

fn Press.covers(self, end: Spot) -> Bool {
  way = end - @start
  (0 <= end.x - @bar.x <= @bar.width and 0 <= end.y - @bar.y <= @bar.height)
    or max(way.x.abs(), way.y.abs()) <= @slip
}

pub fn listen_for_ends() {
  document.on_pointerup(event => {
    press = @presses.swap_remove(event.pointer_id) else return
    if press.covers(Spot(event.client_x, event.client_y)) { play.ask(:follow(press.her)) }
  })

  document.on_pointercancel(event => _ = @presses.swap_remove(event.pointer_id))

  // A press that opened the browser's menu may never be reported as over.
  document.on_pointerdown(event => _ = @presses.swap_remove(event.pointer_id), capture: true)
}
