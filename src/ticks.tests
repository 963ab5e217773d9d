test "the clock reads like a stopwatch, at every tick of two minutes" {
  var tick = 0
  for minute in 0..2 {
    for second in 0..60 {
      for tenth in 0..10 {
        reading = "{minute}:{second / 10}{second % 10}.{tenth}"
        expect clock(tick) == reading and clock(tick + 1) == reading
        tick += 2
      }
    }
  }
}

test "a tick is a twentieth of a second" { expect length == 50ms }
