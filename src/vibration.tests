import ./building

test "a vibration is caught at the first sample that's over the limit, even between two posts" {
  strong = building.elastic(each(0.3, 2.0), 0.01, 0.01)
  vibration = Vibration.of(Recurrence.of(strong), strong.phase_step, 0.01)
  at = each(1, 2, 8, 9, 60)
  for eighths in 0..25 {
    phase = F64(eighths) / 8.0
    (now, before) = (phase.cos(), (phase - strong.phase_step).cos())
    sizes = List.filled_by(leg_size + 1 - at, j => vibration.after(j, now, before).abs())
    limit = 0.9999 * (sizes.max() else 0.0)
    amplitude = vibration.squared_amplitude(now, before).sqrt()
    expect sizes.all(size => size <= amplitude)
    expect sizes.find_where(size => size > limit)
      == vibration.samples_within(Leg {}, at, now, before, amplitude, limit)
  }
}
