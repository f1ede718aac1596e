import math { pi }
import ./helpers { is_within, quake }
import ./plain

// An independent model in seconds: Newton's law, by central differences over very small steps.
fn model(ground: [F64], step: F64, period: F64, damping: F64, strength: F64) -> Response {
  parts = 100
  dt = step / F64(parts)
  omega = tau / period
  stiffness = omega * omega
  drag = damping * omega * dt
  var sway = 0.0, previous = -ground[0] * dt * dt / 2.0, force = 0.0, peak = 0.0, sample = 0
  for i in 1..ground.size {
    for part in 0..parts {
      shaking = ground[i - 1] + (ground[i] - ground[i - 1]) * F64(part) / F64(parts)
      next = (2.0 * sway - (1.0 - drag) * previous - (shaking + force) * dt * dt) / (1.0 + drag)
      force = (force + stiffness * (next - sway)).clamp(-strength, strength)
      (previous, sway) = (sway, next)
    }

    if stiffness * sway.abs() > peak { (peak, sample) = (stiffness * sway.abs(), i) }
  }

  Response { peak, sample, drift: stiffness * sway - force }
}

test "a sudden steady load overshoots by the textbook amount, after half a cycle" {
  damping = each(0.0, 0.05, 0.3)
  frequency = (1.0 - damping * damping).sqrt()
  response = plain.shake(List.filled(120, 0.25), elastic(frequency, damping, 0.01))
  expect is_within(response.peak, 0.25 * (1.0 + (-pi * damping / frequency).exp()), 1e-12)
  expect response.sample == 50
  expect response.drift == 0.0
}

test "shaking at resonance is amplified by one over twice the damping" {
  ground = List.filled_by(8000, i => (tau * F64(i) / 200.0).sin())
  expect is_within(plain.shake(ground, elastic(1.0, 0.05, 0.005)).peak, 10.0, 1e-3)
}

test "a sudden load of three quarters of the strength gives a ductility of two" {
  // The load's work, 0.75 · sway, equals the spring's, sway - 0.5.
  response = plain.shake(List.filled(3000, 0.75), elastic(1.0, 0.0, 0.001).with_strength(1.0))
  expect is_within(response.peak, 2.0, 1e-4)
  expect is_within(response.drift, -1.0, 1e-4)
}

test "a very stiff building moves with the ground" {
  ground = quake(1, 300)
  response = plain.shake(ground, elastic(each(1e-9, 1e-5), 0.05, 0.01))
  expect response.sample == ground.find_max_by(a => a.abs())
  expect is_within(response.peak, ground[response.sample].abs(), 1e-4)
}

test "a very soft building stays behind as the ground moves" {
  period = each(1e4, 1e9)
  response = plain.shake(List.filled(101, 1.0), elastic(period, 0.0, 0.01))
  expect is_within(response.peak * (period / tau).powi(2), 0.5, 1e-6)
}

test "an undamped step of exactly half a cycle stays finite" {
  expect is_within(plain.shake([1.0, 1.0, 1.0], elastic(0.02, 0.0, 0.01)).peak, 2.0, 1e-12)
}

test "the series and the closed form agree where they meet" {
  damping = each(0.0, 0.05, 0.5, 0.999)
  series = kick_by_series(small_phase, damping)
  closed = kick_in_closed_form(small_phase, damping)
  expect (series.position - closed.position).abs() < 1e-14
  expect (series.velocity - closed.velocity).abs() < 1e-14
  expect (series.integral - closed.integral).abs() < 1e-14
  expect (series.second_integral - closed.second_integral).abs() < 1e-14
}

test "an elastic building follows Newton's law" {
  ground = quake(each(1, 2), 400)
  (period, damping) = (each(0.05, 0.1, 0.7, 5.0), each(0.0, 0.05, 0.9))
  response = plain.shake(ground, elastic(period, damping, 0.01))
  expected = model(ground, 0.01, period, damping, F64.infinity())
  expect is_within(response.peak, expected.peak, 2e-3)
  expect response.sample == expected.sample
}

test "a yielding building follows Newton's law, more closely with more samples a cycle" {
  ground = quake(each(1, 2, 3), 400)
  (period, tolerance) = each((0.1, 0.06), (0.2, 0.03), (0.5, 0.005), (2.0, 0.001))
  strong = elastic(period, 0.05, 0.01)
  strength = plain.shake(ground, strong).peak / each(1.5, 4.0)
  response = plain.shake(ground, strong.with_strength(strength))
  expected = model(ground, 0.01, period, 0.05, strength)
  expect is_within(response.peak, expected.peak, tolerance)
  expect (response.drift - expected.drift).abs() <= tolerance * expected.peak
}

test "a spring as strong as the elastic peak never yields" {
  ground = quake(4, 400)
  strong = elastic(0.3, 0.05, 0.01)
  response = plain.shake(ground, strong)
  expect plain.shake(ground, strong.with_strength(response.peak)) == response
}

fn largest_coefficient(strong: Building) -> F64 {
  stretch = [strong.stretch_from_velocity, strong.stretch_from_net, strong.stretch_from_rise]
  velocity = [strong.velocity_from_velocity, strong.velocity_from_net, strong.velocity_from_rise]
  (stretch[..] + velocity).map(part => part.abs()).max() else panic("there are six")
}

test "coefficients are well inside their range, from the softest building to the stiffest" {
  damping = Damping(each(0.0, 1e-300, 0.05, 0.9, 1.0.nextafter(0.0)))
  step = Seconds(each(1e-9, 0.01, 1e9))
  for i in 0..=1800 {
    period = Seconds(10.0.pow(F64(i - 900) / 100.0).clamp(1e-9, 1e9))
    expect largest_coefficient(elastic(period, damping, step)) <= 2.001
  }
}
