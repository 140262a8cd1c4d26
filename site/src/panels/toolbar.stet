// The time of day, the buttons that change how it passes, and the one that takes back seeds.
import icons { Icon }
import ../play
import ../report { Report }
import ../rules/clock { Period }
import ../session { Pace }
import ./guide

table icon_of(period: Period) -> icons.Drawing {
  :dawn             => icons.sunrise
  :morning or :noon => icons.sun
  :evening          => icons.sunset
  :night            => icons.moon
}

pub view Toolbar(report: Report) {
  <div class="panel toolbar">
    <Icon name={icon_of(report.period)} class="sky"/>
    <p>
      <strong>"Day {report.day}, {report.period.name}"</strong>
      <small>
        "{report.ants_outside.with_noun("ant", "ants")} out from {report.busy_nests} of {report.nests} nests"
      </small>
    </p>
    <button
      class="icon ghost take-back"
      aria-label="Take back seeds"
      data-tip="Take back seeds"
      disabled={not report.can_take_back}
      on.click={play.ask(:take_back)}
    >
      <Icon name={icons.undo_2}/>
    </button>
    <div class="segmented" role="group" aria-label="Pace">
      <PaceButton pace={:paused} label="Pause" icon={icons.pause}/>
      <PaceButton pace={:slow} label="Quarter speed" icon={icons.snail}/>
      <PaceButton pace={:normal} label="Play" icon={icons.play}/>
      <PaceButton pace={:fast} label="Fast" icon={icons.fast_forward}/>
    </div>
    <button
      class="icon ghost"
      aria-label="Skip to dawn"
      data-tip="Skip to dawn"
      on.click={play.ask(:skip_to_dawn)}
    >
      <Icon name={icons.sunrise}/>
    </button>
    <button
      class="icon ghost"
      aria-label="How it works"
      data-tip="How it works"
      on.click={guide.open()}
    >
      <Icon name={icons.circle_question_mark}/>
    </button>
  </div>
}

view PaceButton(pace: Pace, label: Str, icon: icons.Drawing) {
  <button
    class="icon"
    aria-label={label}
    data-tip={label}
    aria-pressed={play.pace == pace}
    on.click={play.set_pace(pace)}
  >
    <Icon name={icon}/>
  </button>
}
