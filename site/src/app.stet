// The page: the desert fills the window.
import ./play
import ./touch

view Page() {
  <main>
    <touch.Desert/>
    if play.has_gpu == false { <p role="alert">"This page needs WebGPU."</p> }
  </main>
}
