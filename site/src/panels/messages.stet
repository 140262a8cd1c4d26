// What each message says, and when it comes and goes.
import widgets/toasts
import ../play
import ../rules/desert
import ../session { Notice }

// `handful_number` is that of the viewer's latest.
pub fn explain(notice: Notice, handful_number: Size) {
  match notice {
    :took_back(seeds) => {
      if handful_number == @offered_for { withdraw_offer() }
      toasts.show(took_back(seeds))
    }
    :ground_is_full => refuse("The ground is covered in seeds. Let the ants catch up.")
    :no_paint_left => refuse("Three ants are painted already. Wash one off to paint another.")
    :nobody_is_out => offer_scouts(handful_number)
  }
}

fn took_back(seeds: Int) -> Text {
  match seeds {
    0 => "Ants have picked up all of those seeds already."
    desert.seeds_per_handful => "Took back {seeds} seeds."
    else => "Took back {seeds.with_noun("seed", "seeds")}. Ants had picked up the rest."
  }
}

test took_back {
  60 => "Took back 60 seeds."
  59 => "Took back 59 seeds. Ants had picked up the rest."
  1  => "Took back 1 seed. Ants had picked up the rest."
  0  => "Ants have picked up all of those seeds already."
}

// ## Refusals

const time_to_read = 5s

var refusals_showing = Set<Text>()

// However fast the viewer clicks, each refusal shows once at a time.
action refuse(text: Text) {
  overlap if running

  if @refusals_showing.has(text) { return }
  @refusals_showing.add(text)
  toasts.show(text, duration: time_to_read)
  await sleep(time_to_read)
  @refusals_showing.swap_remove(text)
}

// ## The offer to wake the scouts

// The number of the handful that it was last made for.
var offered_for = 0

action offer_scouts(handful_number: Size) {
  skip if running

  @offered_for = handful_number
  text = "No ants are out near here, so these seeds may have to wait for the scouts."
  if await toasts.show_with_button(text, "Wake the scouts") { play.ask(:skip_to_dawn) }
}

pub fn withdraw_offer() { offer_scouts.stop() }
