// The keyboard, which can do all that the pointer can.
import extra/gestures
import widgets/shortcuts { Command }
import ./panels/guide
import ./play

pub type Key =
  | scatter
  | take_back
  | hold
  | next_nest
  | follow
  | leave_nest
  | pause
  | slow
  | fast
  | skip_to_dawn
  | guide

pub const commands: List<Command<Key>> = [
  Command { id: :scatter, label: "Scatter seeds in the middle", keys: "s" },
  Command { id: :take_back, label: "Take back the latest handful of seeds", keys: "u" },
  Command { id: :hold, label: "Hold up the ants in the middle, or let go", keys: "h" },
  Command { id: :next_nest, label: "Visit the next nest", keys: "n" },
  Command { id: :follow, label: "Follow an ant", keys: "a" },
  Command { id: :leave_nest, label: "Stop following, and show the whole desert", keys: "escape" },
  Command { id: :pause, label: "Pause or play", keys: "p" },
  Command { id: :slow, label: "Go at quarter speed, or speed up", keys: "l" },
  Command { id: :fast, label: "Go fast, or slow down", keys: "f" },
  Command { id: :skip_to_dawn, label: "Skip to dawn", keys: "d" },
  Command { id: :guide, label: "How it works", keys: "?" },
]

var listener = shortcuts.Listener()

pub fn press(event: KeyEvent) {
  if @listener.press(event, commands) is some(key) {
    // A key that's kept down would otherwise turn the hand or the pace on and off.
    if not event.repeat { obey(key) }
  } else if motion_for(event) is some(motion) {
    play.ask(if motion.scale == 1 { :move(motion) } else { :zoom_in_middle(motion.scale) })
  }
}

// gestures.key leaves a key alone if a control has the focus, but none of ours has a use for these.
fn motion_for(event: KeyEvent) -> gestures.Motion? {
  (width, height) = play.window_size()
  gestures.key(KeyEvent { ..event, target_is_self: true }, width, height)
}

fn obey(key: Key) {
  match key {
    :scatter => play.ask(:scatter_in_middle)
    :take_back => play.ask(:take_back)
    :hold => play.ask(:toggle_hold_in_middle)
    :next_nest => play.ask(:visit_next(1))
    :follow => play.ask(:follow_an_ant)
    :leave_nest => play.ask(:leave_nest)
    :pause => play.set_pace(if play.pace == :paused { :normal } else { :paused })
    :slow => play.set_pace(if play.pace == :slow { :normal } else { :slow })
    :fast => play.set_pace(if play.pace == :fast { :normal } else { :fast })
    :skip_to_dawn => play.ask(:skip_to_dawn)
    :guide => guide.open()
  }
}
