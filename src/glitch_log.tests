test "glitches of any size read back, on both sides of a page's end" {
  count = each(0, 1, page_size - 1, page_size, page_size + 1, 2 * page_size + 1)
  var glitches = List<Glitch>(), start = 0
  for index in 0..count {
    start += [0, 1, 127, 128, 1 << 40][index % 5]
    end = start + [0, 1, 31, 32, 4096, 1 << 50, 7][index % 7]
    glitches.push(Glitch { kind: GlitchKind.all[index % 3], start, end })
  }

  var log = GlitchLog()
  for some_glitches in glitches.chunks(1000) { log.add(some_glitches) }
  expect List.filled_by(log.page_count(), page => log.page(page)).flatten() == glitches
}
