// What the bag's pressure does to the reeds. A cent is a hundredth of a semitone.
import ./bag { Pressure }

// The chanter's reed is stiff and short, so pressure bends it ten times as far as a drone's. That
// difference is what makes an unsteady pipe sound sour.
pub fn chanter_cents(pressure: Pressure) -> F64 {
  F64(pressure - bag.true_pressure) / 40.0 - 700.0 * collapse(pressure)
}

pub fn drone_cents(pressure: Pressure) -> F64 {
  F64(pressure - bag.true_pressure) / 400.0 - 1100.0 * collapse(pressure)
}

// How far the melody is bent against the drones.
pub fn bend(pressure: Pressure) -> F64 { chanter_cents(pressure) - drone_cents(pressure) }

// How far the reeds are from speaking properly: 0 while the pipe sounds, and 1 with no pressure.
pub fn collapse(pressure: Pressure) -> F64 {
  F64(max(bag.least_pressure - pressure, 0)) / F64(bag.least_pressure)
}

pub fn loudness(pressure: Pressure) -> F64 { min(2.0 * (1.0 - collapse(pressure)), 1.0) }

pub fn ratio(cents: F64) -> F64 { (cents / 1200.0).exp2() }
