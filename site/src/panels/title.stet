// The page's name and how to play. It can be folded away, since it hides a nest.
import icons { Icon }

var is_folded = false

pub view Title() {
  live label = if @is_folded { "Unfold the title" } else { "Fold the title away" }

  <header class="panel title" class.folded={@is_folded}>
    <button
      class="icon ghost small"
      aria-label={@label}
      data-tip={@label}
      aria-expanded={not @is_folded}
      on.click={@is_folded = not @is_folded}
    >
      <Icon name={if @is_folded { icons.chevron_down } else { icons.chevron_up }}/>
    </button>
    <h1 class.sr-only={@is_folded}>"The Seed Door"</h1>
    if not @is_folded {
      <p>"An ant goes out only when sisters with seeds bump into her often enough."</p>
      <ul>
        <li><b>"Click"</b>" to scatter seeds"</li>
        <li><b>"Press and hold"</b>" to stop returning ants"</li>
        <li><b>"Click a nest"</b>" to look into its doorway"</li>
      </ul>
    }
  </header>
}
