// The button that paints an ant, and one for each ant that's painted.
import icons { Icon }
import ../play
import ../report { Report }
import ./figures { nest_label }

pub view Paintbox(report: Report) {
  <div class="panel paintbox" role="group" aria-label="Painted ants">
    <button class="ghost small" on.click={play.ask(:follow_an_ant)}>
      <Icon name={icons.paintbrush}/><span>"Follow an ant"</span>
    </button>
    for dab in report.painted key dab.color {
      label = "Follow {dab.color.name} ant {dab.name.number} of {nest_label(dab.name.nest)}"
      <button
        class="ghost small paint-{dab.color.name}"
        aria-label={label}
        data-tip={label}
        aria-pressed={report.followed?.ant.name() == dab.name}
        on.click={play.ask(:follow(dab.name))}
      >
        <i class="dab"></i>"{dab.name.number}"
      </button>
    }
  </div>
}
