// A press on a waiting ant's bar. By the release the bar may be her sister's, or be gone with its
// whole panel, so the press is remembered here, and the document hears how it ends.
import browser
import page { Rect }
import ../play
import ../watching/paints { Name }

// A finger that rolls this many pixels has still tapped, even if that takes it off the bar.
const finger_slip = 15.0

// `bar` is where her bar and its number were, and `slip` is how far the pointer may stray from `x`
// and `y` besides. All are in the window's pixels.
data Press { her: Name, bar: Rect, x: F64, y: F64, slip: F64 }

// By their pointers' ids.
var presses = Map<Int, Press>()

pub fn begin(her: Name, event: PointerEvent) {
  if event.button != 0 { return }
  tag = page.rect(".doorway .tag") else panic("every bar has a number under it")
  (x, y) = (event.client_x, event.client_y)
  (left, top) = (x - event.x, y - event.y)
  bar = Rect { x: left, y: top, width: event.width, height: tag.y + tag.height - top }
  @presses[event.id] = Press { her, bar, x, y, slip: if event.touch { finger_slip } else { 0 } }
}

fn Press.covers(self, x: F64, y: F64) -> Bool {
  (0 <= x - @bar.x <= @bar.width and 0 <= y - @bar.y <= @bar.height)
    or max((x - @x).abs(), (y - @y).abs()) <= @slip
}

pub fn listen_for_ends() {
  document.on_pointerup(event => {
    press = @presses.swap_remove(event.pointer_id) else return
    if press.covers(event.client_x, event.client_y) { play.ask(:follow(press.her)) }
  })

  document.on_pointercancel(event => _ = @presses.swap_remove(event.pointer_id))

  // A press that opened the browser's menu may never be reported as over.
  document.on_pointerdown(event => _ = @presses.swap_remove(event.pointer_id), capture: true)
}
