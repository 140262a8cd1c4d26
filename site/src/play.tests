test took_back {
  60 => "Took back 60 seeds."
  59 => "Took back 59 seeds. Ants had picked up the rest."
  1  => "Took back 1 seed. Ants had picked up the rest."
  0  => "Ants have picked up all of those seeds already."
}
