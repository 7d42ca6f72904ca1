// Why the points that are still in sight can be kept up to date a cloud at a time.
part of fog

spec fn unhidden(points: [Point], puffs: [Puff]) -> [Point] {
  points.filter(point => not is_hidden(point, puffs))
}

proof fn clouds_add_up(points: [Point], puffs: [Puff], cloud: [Puff]) {
  claim unhidden(unhidden(points, puffs), cloud) == unhidden(points, puffs + cloud)
}

proof fn the_rest_is_hidden(points: [Point], puffs: [Puff]) {
  claim points.count(point => is_hidden(point, puffs)) == points.size - unhidden(points, puffs).size
}
