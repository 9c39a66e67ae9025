// What the tests ask of every route, whether it's quick or searched.
import ./plain
import ./territory { Cell, Rink }

// The first skater can make each of the route's moves, and then has none left.
pub fn expect_whole_route<width, height>(rink: Rink<width, height>, route: [Cell]) {
  var here = rink.skaters[0], used = Set.of([here])
  expect route.size <= territory.survival_bound(rink.ice, here)
  expect route.is_empty() == not plain.neighbors(here).any(cell => rink.ice.has(cell))

  for next in route {
    expect plain.neighbors(here).has(next) and rink.ice.has(next) and not used.has(next)
    used.add(next)
    here = next
  }

  expect plain.neighbors(here).all(cell => used.has(cell) or not rink.ice.has(cell))
}
