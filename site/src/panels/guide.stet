// A short guide to what's going on, and to what the viewer can try.
import widgets/dialog
import widgets/shortcuts
import ../keys

var is_open = false

pub fn open() { @is_open = true }

pub view Guide() {
  if not @is_open { return }
  <dialog.Dialog class="guide" aria-label="How it works" on.close={@is_open = false}>
    <h2 tabindex="-1" autofocus>"How it works"</h2>
    <p>
      "Every trip costs water, and seeds earn it back. Nobody is in charge. Each ant in a "
      "doorway counts her meetings with sisters who carry a seed, and her count keeps fading. If it "
      "reaches her threshold, she goes out. Only six scouts at each dawn leave unasked."
    </p>
    <p>
      "The wedges of light around a door are those counts, and the blue beads are the nest's water. "
      "Seeds that ants drop grow into flowers."
    </p>
    <h3>"Things to try"</h3>
    <ul>
      <li>"Scatter seeds between two nests, and see which finds them first."</li>
      <li>"Press and hold over a busy nest until its wedges go dark. Then let go."</li>
      <li>
        "Hold for longer. Impatient ants drop their seeds, and plant a ring around your hand."
      </li>
      <li>
        "Follow an ant, or choose her bar in a nest. At quarter speed, watch loaded sisters spark her "
        "until she leaves. Then hold her up on her way home, and read her diary."
      </li>
      <li>"Drag to move, and scroll or pinch to zoom. The arrow keys, + and − do that too."</li>
    </ul>
    <shortcuts.Sheet commands={keys.commands}/>
    <footer>
      <button class="primary" on.click={@is_open = false}>"Back to the desert"</button>
    </footer>
  </dialog.Dialog>
}
