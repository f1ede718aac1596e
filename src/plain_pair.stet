// The plain version for a pair, which shakes one building at a time, and tries every angle at every
// sample. It says what the quick code has to give, so keep the two apart.
import ./angles { Rotated, Sway }
import ./building { Building }
import ./pair { Pair }
import ./plain { Motion }

pub fn shake(pair: Pair, building: Building) -> Rotated {
  (first, second) = (pair.first.ground[..], pair.second.ground[..])
  var x = Motion {}, y = Motion {}
  var peaks = List.filled(angles.count, 0.0), samples = List.filled(angles.count, 0)
  for i in 1..first.size {
    x = x.step(building, first[i - 1], first[i], i)
    y = y.step(building, second[i - 1], second[i], i)
    for angle in 0..angles.count {
      size = Sway { x: x.stretch, y: y.stretch }.along(angle)
      if size > peaks[angle] { (peaks[angle], samples[angle]) = (size, i) }
    }
  }

  sorted = peaks.sorted()
  angle = peaks.find(sorted[179]) else panic("it's one of them")
  Rotated {
    first: peaks[0],
    second: peaks[90],
    rotd50: sorted[90] - (sorted[90] - sorted[89]) / 2.0,
    rotd100: sorted[179],
    angle,
    sample: samples[angle],
  }
}
