// From the cells that floods take, to the rules for awarding them.
part of territory

// Whether two skaters are both nearest to a cell.
spec fn has_two_nearest(ice: [Point], skaters: [Point], point: Point) -> Bool {
  any later in 0..skaters.size, earlier in 0..later {
    is_nearest(ice, skaters, skaters[later], point)
      and is_nearest(ice, skaters, skaters[earlier], point)
  }
}

proof fn nearest_decides(ice: [Point], skaters: [Point], point: Point) {
  require every skater in skaters { not ice.has(skater) }
  claim every index in 0..skaters.size {
    gets_first(ice, skaters, index, point)
      == (ice.has(point)
        and is_nearest(ice, skaters, skaters[index], point)
        and not has_two_nearest(ice, skaters, point))
  }

  claim is_tie(ice, skaters, point) == (ice.has(point) and has_two_nearest(ice, skaters, point))

  moves = distance(ice, skaters, point)
  prove every index in 0..skaters.size {
    alone = distance(ice, [skaters[index]], point)
    (alone < 0 or 0 <= moves <= alone) and (alone <= 0 or ice.has(point))
  } by {
    none_is_nearer(ice, skaters, skaters[index], point)
  }

  one_is_nearest(ice, skaters, point)
}

proof fn first_move(ice: [Point], starts: [Point], point: Point) {
  require every start in starts { not ice.has(start) }
  claim (distance(ice, starts, point) == 1) == (ice.has(point) and touches(starts, point))

  prove every other: Point { (distance(ice, starts, other) == 0) == starts.has(other) }
}

// A skater shares ice with its rivals exactly if it can get to a cell that's beside one of them.
proof fn floods_meet(ice: [Point], skater: Point, rivals: [Point]) {
  require not ice.has(skater)
  claim every point: Point {
    if distance(ice, [skater], point) > 0 and distance(ice, rivals, point) > 0 {
      any near: Point {
        can_reach(ice, [skater], near) and distance(ice, rivals, near) == 1
      }
    }
  } by {
    meet_beside_rival(ice, skater, rivals, point)
  }

  claim every point: Point {
    if can_reach(ice, [skater], point) and distance(ice, rivals, point) == 1 {
      distance(ice, [skater], point) > 0
    }
  }
}

proof fn meet_beside_rival(ice: [Point], skater: Point, rivals: [Point], point: Point) {
  decreases distance(ice, rivals, point) + 1
  claim if can_reach(ice, [skater], point) and distance(ice, rivals, point) > 0 {
    any near: Point {
      can_reach(ice, [skater], near) and distance(ice, rivals, near) == 1
    }
  }

  if distance(ice, rivals, point) > 1 {
    before = step_back(ice, rivals, point)
    meet_beside_rival(ice, skater, rivals, before)
    distance_at(ice, [skater], before)
  }
}
