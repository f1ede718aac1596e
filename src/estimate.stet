// Finds elastic peaks to about seven digits, with a building in each SIMD lane, several times
// faster than the exact kernel does.
//
// The buildings cross a recording in strides of many samples, and then go back over only those
// spans that may hold a peak. They stop early if the rest of the recording is too weak to make one.
import ./building { Building }
import ./outline { Outline, nodes, shares, span }
import ./quantities { Damping }
import ./recurrence { Recurrence }
import ./vectors { Vector, larger, width }

// How the stretch or the velocity after a stride depends on both before it, and on nine numbers
// from the ground.
data Weights {
  from_stretch: Vector = [0.0; width],
  from_velocity: Vector = [0.0; width],
  from_ground: [Vector; width + 1] = [[0.0; width]; width + 1],
}

// How many samples a stride covers, for buildings of under `radians` a step. A longer one would
// leave too much doubt about the samples inside it, or blur the ground too much.
table Pace | samples: Size | radians: F64 {
  slow     | span          | 0.033
  medium   | width         | 0.19
  brisk    | width / 2     | 0.45
  fast     | 1             | F64.infinity()
}

// Eight buildings of similar periods.
// - `first` takes the stretch one step on, and `motion` takes it further. They give it in multiples
//   of `unit`, which saves a multiplication a step.
// - Between two strides, the stretch is at most `slack` times the sum of the ground's peak and its
//   own at both ends, less the ground's.
// - `blur` is the most that condensing the ground can move the state in a stride, for each g of it.
pub type Group {
  pace: Pace,
  damping: Damping,
  phase_step: Vector = [0.0; width],
  stretch: Weights = Weights {},
  velocity: Weights = Weights {},
  first: [Vector; 4] = [[0.0; width]; 4],
  motion: [Vector; 4] = [[0.0; width]; 4],
  unit: Vector = [0.0; width],
  slack: Vector = [0.0; width],
  blur: Vector = [0.0; width],
  fade: Vector = [0.0; width],
}

// `batch` has up to eight buildings. Spare lanes repeat the last.
pub fn Group.of(batch: [Building], damping: Damping) -> Group {
  require 1 <= batch.size <= width

  fastest = batch.map(b => b.phase_step).max() else panic("there's a building")
  pace = Pace.all.first_where(pace => fastest < pace.radians) else panic("the last has no limit")
  var group = Group { pace, damping }
  for k in 0..width { group.set(k, batch[min(k, batch.size - 1)]) }
  group
}

fn Group.set(edit self, k: Size, strong: Building) {
  @phase_step[k] = strong.phase_step
  @fade[k] = (-@damping * strong.phase_step * F64(span)).exp()
  motion = Recurrence.of(strong)
  [oldest, older, unit] = motion.from_ground
  @unit[k] = unit
  for i, part in [motion.from_now(), motion.from_before, oldest / unit, older / unit] {
    @motion[i][k] = part
  }

  // What steps make of a stretch, a velocity, and the ground as the first starts and as it ends.
  var stretched = strong.step(1.0, 0.0, 0.0, 0.0), moving = strong.step(0.0, 1.0, 0.0, 0.0)
  var starting = strong.step(0.0, 0.0, 1.0, 0.0), ending = strong.step(0.0, 0.0, 0.0, 1.0)
  for i, part in [stretched.0, moving.0, starting.0, ending.0] { @first[i][k] = part / unit }
  if @pace is :fast { return }

  samples = @pace.samples
  var to_stretch = [0.0; span + 1], to_velocity = [0.0; span + 1]
  for j in reverse 0..samples {
    to_stretch[j] += starting.0
    to_velocity[j] += starting.1
    to_stretch[j + 1] += ending.0
    to_velocity[j + 1] += ending.1
    if j == 0 { break }

    stretched = strong.step(stretched.0, stretched.1, 0.0, 0.0)
    moving = strong.step(moving.0, moving.1, 0.0, 0.0)
    starting = strong.step(starting.0, starting.1, 0.0, 0.0)
    ending = strong.step(ending.0, ending.1, 0.0, 0.0)
  }

  (@stretch.from_stretch[k], @velocity.from_stretch[k]) = stretched
  (@stretch.from_velocity[k], @velocity.from_velocity[k]) = moving
  for i in 0..=min(samples, width) {
    j = if i == width { samples } else if i > 0 and @pace is :slow { nodes[i - 1] } else { i }
    @stretch.from_ground[i][k] = to_stretch[j]
    @velocity.from_ground[i][k] = to_velocity[j]
  }

  @slack[k] = 1.0 / (1.0 - (F64(samples) * strong.phase_step).powi(2) / 8.0)
  if @pace is :slow { @blur[k] = blur_of(to_stretch) + blur_of(to_velocity) }
}

// Returns how far a span's weights are, in all, from the polynomial through those at its nodes.
fn blur_of(weights: [F64; span + 1]) -> F64 {
  var blur = 0.0
  for j in 1..span {
    var off = weights[j]
    for i, node in nodes { off -= shares[j][i + 1] * weights[node] }
    blur += off.abs()
  }

  blur
}

// How many spans there are between looks at whether the rest of the recording matters.
const look_every = 8

// Returns, for each look, the square of a stretch that the buildings don't exceed from there on.
//
// A stretch is the sum of past accelerations, each times a sine that has faded since. By the
// Cauchy-Schwarz inequality, its square is at most `gain` times their faded energy.
inline fn Group.ceilings(self, shape: Outline) -> List<Vector> {
  var ceilings = List.filled(shape.spans.size / look_every + 1, [0.0; width])
  var faded = [0.0; width], most = [0.0; width]
  for look in 0..ceilings.size {
    most = [0.0; width]
    for found in shape.spans[
      look * look_every..min(look * look_every + look_every, shape.spans.size)
    ] {
      for k in 0..width {
        most[k] = larger(most[k], faded[k] + found.energy)
        faded[k] = @fade[k].mul_add(faded[k], found.energy)
      }
    }

    ceilings[look] = most
  }

  gain = 2.0 / (@damping * (4.0 - 3.0 * @damping * @damping))
  for k in 0..width { most[k] = faded[k] + shape.rest.energy }
  for edit ceiling in reverse ceilings {
    for k in 0..width {
      most[k] = larger(most[k], ceiling[k])
      ceiling[k] = gain * @phase_step[k] * most[k]
    }
  }

  ceilings
}

// With no damping, a ceiling may be NaN, and is then never below a peak.
inline fn is_below(ceiling: Vector, peaks: Vector) -> Bool {
  vectors.mask(k => ceiling[k] <= peaks[k] * peaks[k]) == 255
}

// The stretch at two samples in a row, in a Group's units.
data Stretches { before: Vector, now: Vector }

inline fn Group.first_step(self, stretch: Vector, velocity: Vector, ground: [F64]) -> Stretches {
  var before = [0.0; width], now = [0.0; width]
  for k in 0..width {
    push = @first[3][k].mul_add(ground[1], @first[2][k] * ground[0])
    now[k] = @first[0][k].mul_add(stretch[k], @first[1][k].mul_add(velocity[k], push))
    before[k] = stretch[k] / @unit[k]
  }

  Stretches { before, now }
}

// Takes a step to each sample of `ground` after its first two, which `last_two` is at. The second
// counts toward the peaks too.
inline fn Group.walk(self, ground: [F64], edit last_two: Stretches, edit peaks: Vector) {
  [from_now, from_before, from_oldest, from_older] = @motion
  var most = [0.0; width]
  for k in 0..width { most[k] = last_two.now[k].abs() }
  for i in 2..ground.size {
    for k in 0..width {
      push = from_oldest[k].mul_add(ground[i - 2], from_older[k].mul_add(ground[i - 1], ground[i]))
      next = from_now[k].mul_add(last_two.now[k], from_before[k].mul_add(last_two.before[k], push))
      most[k] = larger(most[k], next.abs())
      (last_two.before[k], last_two.now[k]) = (last_two.now[k], next)
    }
  }

  for k in 0..width { peaks[k] = larger(peaks[k], most[k] * @unit[k].abs()) }
}

simd fn Group.walk_all(self, shape: Outline) -> Vector {
  ground = shape.ground
  group = copy self
  var last_two = group.first_step([0.0; width], [0.0; width], ground), peaks = [0.0; width]
  for look, ceiling in @ceilings(shape) {
    start = look * look_every * span
    if is_below(ceiling, peaks) or start + 1 == ground.size { break }

    group.walk(ground[start..].first_items(look_every * span + 2), edit last_two, edit peaks)
  }

  peaks
}

// A span that may hold a peak: the state as it starts, and a stretch that it doesn't exceed.
data Suspect { stretch: Vector, velocity: Vector, bound: Vector, span: Size }

// Takes a stride over `ground`, and raises `top` to the stretch at its end.
inline fn Group.stride(
  self,
  ground: [F64],
  edit stretch: Vector,
  edit velocity: Vector,
  edit top: Vector,
) {
  var to_stretch = [0.0; width], to_velocity = [0.0; width]
  for k in 0..width {
    to_stretch[k] = @stretch.from_ground[0][k] * ground[0]
    to_velocity[k] = @velocity.from_ground[0][k] * ground[0]
  }

  for i in 1..=width {
    if i == ground.size { break }
    for k in 0..width {
      to_stretch[k] = @stretch.from_ground[i][k].mul_add(ground[i], to_stretch[k])
      to_velocity[k] = @velocity.from_ground[i][k].mul_add(ground[i], to_velocity[k])
    }
  }

  for k in 0..width {
    to_stretch[k] = @stretch.from_velocity[k].mul_add(velocity[k], to_stretch[k])
    to_velocity[k] = @velocity.from_velocity[k].mul_add(velocity[k], to_velocity[k])
    velocity[k] = @velocity.from_stretch[k].mul_add(stretch[k], to_velocity[k])
    stretch[k] = @stretch.from_stretch[k].mul_add(stretch[k], to_stretch[k])
    top[k] = larger(top[k], stretch[k].abs())
  }
}

// `source` has `per_span` numbers for each span, of which a stride takes `per_stride`. This raises
// `peaks` to the stretch after each, and returns the spans that may hold more.
inline fn Group.find_suspects(
  self,
  source: [F64],
  per_span: Size,
  per_stride: Size,
  shape: Outline,
  ceilings: [Vector],
  edit peaks: Vector,
) -> List<Suspect> {
  group = copy self
  var stretch = [0.0; width], velocity = [0.0; width], suspects = List<Suspect>()
  suspects.reserve(shape.spans.size + 1)
  for i, found in shape.spans {
    if i % look_every == 0 and ceilings.get(i / look_every) is some(ceiling) {
      if is_below(ceiling, peaks) { return suspects }
    }

    var suspect = Suspect { stretch, velocity, bound: [0.0; width], span: i }, top = [0.0; width]
    for k in 0..width { top[k] = stretch[k].abs() }
    near = source[i * per_span..i * per_span + per_span + 1]
    for at in 0..per_span by per_stride {
      group.stride(near[at..at + per_stride + 1], edit stretch, edit velocity, edit top)
    }

    for k in 0..width {
      peaks[k] = larger(peaks[k], top[k])
      suspect.bound[k] = group.slack[k].mul_add(top[k] + found.peak, -found.peak)
    }

    if vectors.mask(k => suspect.bound[k] > peaks[k]) != 0 { suspects.push(suspect) }
  }

  suspects.push(Suspect {
    stretch,
    velocity,
    bound: [F64.infinity(); width],
    span: shape.spans.size,
  })

  suspects
}

simd fn Group.stride_all(self, shape: Outline) -> Vector {
  ground = shape.ground
  var peaks = [0.0; width]
  suspects = match @pace {
    // A slow building remembers too much for its ceiling to come down.
    :slow => @find_suspects(shape.condensed, width, width, shape, [], edit peaks)
    :medium => @find_suspects(ground, span, width, shape, @ceilings(shape), edit peaks)
    else => @find_suspects(ground, span, width / 2, shape, @ceilings(shape), edit peaks)
  }

  group = copy self
  for suspect in reverse suspects {
    if vectors.mask(k => suspect.bound[k] > peaks[k]) == 0 { continue }

    near = ground[suspect.span * span..].first_items(span + 1)
    if near.size < 2 { continue }

    var last_two = group.first_step(suspect.stretch, suspect.velocity, near)
    group.walk(near, edit last_two, edit peaks)
  }

  peaks
}

// The plain version's peak is within `error` of `peak`.
pub data Estimate { peak: F64, error: F64 }

// Below this acceleration, the energies could underflow.
pub const faintest = 1e-100

// Returns an estimate for each lane.
pub fn Group.estimates(self, shape: Outline) -> List<Estimate> {
  require shape.ground.size >= 2, shape.peak >= faintest

  peaks = if @pace is :fast { @walk_all(shape) } else { @stride_all(shape) }

  // This is for the mean, which was rounded another way.
  shifting = 8.0 * F64.epsilon() * F64(shape.ground.size) * shape.peak
  List.filled_by(width, k => {
    phase_step = @phase_step[k]
    size = peaks[k] + min(phase_step * phase_step, 1.0) * shape.peak
    rounding = recurrence.rounding(shape.ground.size, phase_step, @damping) * size

    // How many strides' blur can add up, before the damper has taken it away.
    lasting =
      1.0 + ((1.0 + @damping) / (1.0 - @damping)).sqrt() / (@damping * phase_step * F64(span))
    blurring = @blur[k] * shape.peak * min(lasting, F64(shape.spans.size))
    Estimate { peak: peaks[k], error: rounding + shifting + 2.0 * blurring }
  })
}
