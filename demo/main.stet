// A program that uses the package. It models a day's rainfall in millimeters: drizzle is the most
// likely, and storms add a heavy tail that begins at 20.

import random
import samplers

fn rainfall(mm: F64) -> F64 {
  drizzle = (-mm / 8.0).exp() / mm.sqrt()
  storms = if mm > 20.0 { 5000.0 / mm.powi(4) } else { 0.0 }
  drizzle + storms
}

fn main() {
  rain = samplers.fit(rainfall, 0.0, F64.infinity(), breaks: [20.0])
  for miss in rain.misses() { Console.print("warning: {miss}") }
  Console.print("median: {rain.quantile(0.5).to_fixed(2)} mm")
  Console.print("one day in 1000: {rain.quantile(0.999).to_fixed(2)} mm")

  var rng = random.new(2027)
  (day, opposite) = rain.draw_pair(edit rng)
  Console.print("a day and its opposite: {day.to_fixed(2)} and {opposite.to_fixed(2)}")

  storms = rain.restrict(20.0, F64.infinity(), tolerance: 1e-8)
  for miss in storms.misses() { Console.print("warning: {miss}") }
  sample = storms.sorted_draws(5, edit rng).map(mm => mm.to_fixed(1))
  Console.print("five storms, in order: {sample.join(" ")}")

  _ = samplers.fit(mm => 1.0 - mm / 50.0, 0.0, 64.0) catch refusal {
    Console.print("refused: {refusal}")
    return
  }
}
