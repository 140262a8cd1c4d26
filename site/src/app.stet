// The page: the desert fills the window.
import ./play

view Page() {
  <main>
    <play.Screen
      role="img"
      aria-label="A desert seen from above, with dozens of harvester ants' nests."
    />
    if play.has_gpu == false { <p role="alert">"This page needs WebGPU."</p> }
  </main>
}
