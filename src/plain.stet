// The plain version, which shakes one building at a time. It says what the vector code has to give,
// so keep the two apart.
import ./building { Building, Response }

// Shakes a building that is at rest at the first sample.
pub fn shake(ground: [F64], building: Building) -> Response {
  var stretch = 0.0, velocity = 0.0, drift = 0.0, peak = 0.0, sample = 0
  for i in 1..ground.size {
    net = -ground[i - 1] - stretch
    rise = ground[i - 1] - ground[i]

    var free_stretch = building.stretch_from_rise.mul_add(rise, stretch)
    free_stretch = building.stretch_from_net.mul_add(net, free_stretch)
    free_stretch = building.stretch_from_velocity.mul_add(velocity, free_stretch)

    var free_velocity = building.velocity_from_rise * rise
    free_velocity = building.velocity_from_net.mul_add(net, free_velocity)
    free_velocity = building.velocity_from_velocity.mul_add(velocity, free_velocity)

    stretch = if free_stretch < building.strength { free_stretch } else { building.strength }
    stretch = if stretch > -building.strength { stretch } else { -building.strength }
    excess = free_stretch - stretch
    velocity = building.velocity_from_excess.mul_add(excess, free_velocity)
    drift = building.drift_from_excess.mul_add(excess, drift)

    sway = (stretch + drift).abs()
    if sway > peak { (peak, sample) = (sway, i) }
  }

  Response { peak, sample, drift }
}
