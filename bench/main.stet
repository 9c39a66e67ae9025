// Times each analysis on positions from the middle of a duel, for several sizes of rink.
import random
import territory { Cell, Cells, Direction, Rink }
import extra/timing

// There are enough that the processor can't learn their branches by heart.
const position_count = 256

// Two skaters wander until they have cracked a fifth of the ice, keeping out of small pockets.
fn mid_duel<width, height>(seed: Int) -> Rink<width, height> {
  var rng = random.new(seed), ice = Cells<width, height>.full()
  var skaters = List.filled_by(2, side => Cell { x: (1 + 2 * side) * width / 4, y: height / 2 })
  for skater in skaters { ice.remove(skater) }
  for _ in 0..width * height / 10 {
    for edit skater in skaters {
      ways = Direction.all.filter(way => ice.has(skater.step(way)))
      way = ways.max_by(way => {
        room = territory.reachable(ice, skater.step(way)).count()
        F64(room) * (1.0 + rng.float() / 10.0)
      }) else continue

      skater = skater.step(way)
      ice.remove(skater)
    }
  }

  Rink { ice, skaters }
}

fn time_rink<width, height>() {
  rinks = timing.inputs(List.filled_by(position_count, seed => mid_duel<width, height>(seed)))
  report = timing.run((edit bench) => {
    bench.time("lead", rinks, rink => territory.lead(rink.ice, rink.skaters[0], rink.skaters[1]))
    bench.time("race", rinks, rink => territory.race(rink.ice, rink.skaters).scores())
    bench.time(
      "is_walled_in",
      rinks,
      rink => territory.is_walled_in(rink.ice, rink.skaters[0], rink.skaters[1..]),
    )
    bench.time("reachable", rinks, rink => territory.reachable(rink.ice, rink.skaters[0]))
    bench.time("chokepoints", rinks, rink => territory.chokepoints(rink.ice, rink.skaters[0]))
    bench.time("chambers", rinks, rink => territory.chambers(rink.ice, rink.skaters[0]))
    bench.time("survival_bound", rinks, rink => territory.survival_bound(rink.ice, rink.skaters[0]))
    bench.time("survival_route", rinks, rink => territory.survival_route(rink.ice, rink.skaters[0]))
  })

  Console.print("{width} by {height}\n{report.text()}\n")
}

fn main() {
  time_rink<15, 15>()
  time_rink<30, 20>()
  time_rink<64, 64>()
}
