// Why a verdict is never wrong: a skater can make at least as many moves as its route has, and at
// most as many as its limit.
part of territory

// `searched` is the same ice as `ice`, listed another way.
proof fn searches_compare(
  ice: [Point],
  searched: [Point],
  skater: Point,
  rival: Point,
  ours: SearchedRoute,
  theirs: SearchedRoute,
) {
  require every cell: Point { ice.has(cell) == searched.has(cell) }
  require is_legal_route(searched, skater, points_of(ours.route)),
    is_upper_bound(searched, skater, ours.limit)
  require is_legal_route(searched, rival, points_of(theirs.route)),
    is_upper_bound(searched, rival, theirs.limit)
  claim if ours.route.size > theirs.limit { outlasts(ice, skater, rival) }
  claim if ours.limit <= theirs.route.size { not outlasts(ice, skater, rival) }
}
