// What an estimate needs to know about a recording, for each span of 32 steps.
import ./vectors { Vector, larger, width }

pub const span = 32

// The samples inside a span that stand for all of them, in a condensed recording. They're spaced as
// Chebyshev's are, so a smooth curve is close to the polynomial that goes through them.
pub const nodes = [1, 4, 9, 16, 23, 28, 31]

// Vector `j` says how sample `j` of a span is shared among the span's first sample and its nodes.
pub const shares = make_shares()

fn make_shares() -> [Vector; span] {
  var found = [[0.0; width]; span]
  found[0][0] = 1.0
  for j in 1..span {
    for k, node in nodes {
      var share = 1.0
      for other in nodes {
        if other != node { share *= F64(j - other) / F64(node - other) }
      }

      found[j][k + 1] = share
    }
  }

  found
}

// A span's largest acceleration and the sum of its squares, counting the samples at both ends.
pub data Span { peak: F64, energy: F64 }

// `ground` is as a Recording's, apart from the rounding of its mean. `spans` leaves out any steps
// after the last whole one, and `rest` is for those. `condensed` has eight numbers for each span
// and then the sample that ends the last, and moves a slow building almost as the ground does.
pub data Outline {
  ground: List<F64>,
  spans: List<Span>,
  rest: Span,
  condensed: List<F64>,
  peak: F64,
}

// A Recording adds its samples up in order, which takes several times as long.
inline fn remove_offset(edit samples: [F64]) {
  first = samples[0]
  var totals = [0.0; span], at: Size = 0
  while at + span <= samples.size {
    for k in 0..span { totals[k] += samples[at + k] - first }
    at += span
  }

  mean = (totals.sum() + samples[at..].sum(sample => sample - first)) / F64(samples.size)
  for edit sample in samples { sample = sample - first - mean }
}

pub simd fn Outline.of(take samples: List<F64>) -> Outline {
  require samples.size > 0

  var ground = samples
  remove_offset(edit ground)
  count = (ground.size - 1) / span
  var spans = List.filled(count, Span { peak: 0.0, energy: 0.0 })
  var condensed = List.filled(count * width + 1, 0.0), peak = 0.0
  for i in 0..count {
    near = ground[i * span..i * span + span + 1]
    var peaks = [near[span].abs(); width], squares = [0.0; width]
    for at in 0..span by width {
      for k in 0..width {
        peaks[k] = larger(peaks[k], near[at + k].abs())
        squares[k] = near[at + k].mul_add(near[at + k], squares[k])
      }
    }

    spans[i] = Span {
      peak: vectors.largest(peaks),
      energy: near[span].mul_add(near[span], vectors.total(squares)),
    }

    peak = larger(peak, spans[i].peak)

    var even = [0.0; width], odd = [0.0; width]
    for j in 0..span by 2 {
      for k in 0..width {
        even[k] = shares[j][k].mul_add(near[j], even[k])
        odd[k] = shares[j + 1][k].mul_add(near[j + 1], odd[k])
      }
    }

    edit out = condensed[i * width..i * width + width]
    for k in 0..width { out[k] = even[k] + odd[k] }
  }

  last = ground[count * span..]
  condensed[count * width] = last[0]
  rest = Span { peak: vectors.peak(last), energy: last.sum(a => a * a) }
  Outline { ground, spans, rest, condensed, peak: larger(peak, rest.peak) }
}
