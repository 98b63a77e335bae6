test "misreports that each last 200 ms are never trusted" (misreports: List<[i16; 5]>) {
  var reports = Reports(400ms)
  for errors in misreports {
    for error in errors { reports.weigh(400ms + Int(error) * 1ms) }
    reports.weigh(400ms)
    expect reports.trusted == 400ms
  }
}

test "a lasting change is trusted after eleven reports, even if five are wrong" {
  (changed, wrong, from) = (each(40ms, 431ms), each(-2s, 100ms, 2s), each(0..7))
  var reports = Reports(400ms)
  for order in 0..11 {
    reports.weigh(if from <= order < from + 5 { wrong } else { changed })
  }

  expect reports.trusted == changed
}

test "a change of lag moves the picture, and leaves the sound's rhythm alone" {
  (origin, due) = each((400ms, 1600ms), (900ms, 2100ms), (350ms, 1550ms), (40ms, 1500ms))
  expect slot_after(Slot { start: 1s, due: 1400ms }, 1200ms, origin) == Slot { start: 1200ms, due }
}
