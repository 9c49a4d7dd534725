import ./edges { GlitchKind }

fn at_starts(kind: GlitchKind, starts: [u8]) -> List<Glitch> {
  starts.map(start => Glitch { kind, start: start % 16, end: 16 + Int(start) })
}

test "gives the order of a stable sort, wherever it's emptied up to" (
  starts: [List<u8>; 3],
  position: u8,
) {
  runts = at_starts(:runt, starts[0]).sorted_by(runt => runt.start)
  (spikes, flashes) = (at_starts(:spike, starts[1]), at_starts(:flash, starts[2]))
  var queue = GlitchQueue()
  for flash in flashes { queue.add_flash(flash) }
  queue.add_spikes(spikes)
  queue.add_runts(runts)

  sorted = (runts + spikes + flashes).sorted_by(glitch => glitch.start)
  expect queue.remove_through(position % 16)
    == sorted.filter(glitch => glitch.start <= position % 16)
  expect queue.remove_through(16) == sorted.filter(glitch => glitch.start > position % 16)
}
