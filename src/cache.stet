// The routes that one radio remembers.
import ./route { Link, RadioId, Route }

// Each route stands for its beginnings too, so one that begins another isn't kept. The oldest
// comes first.
pub type Cache { pub readonly routes: List<Route> }

pub fn Cache.new() -> Cache { Cache { routes: [] } }

pub fn Cache.learn(edit self, route: Route) {
  if route.hops() == 0 or @routes.any(known => known.radios.starts_with(route.radios)) { return }
  @routes.retain(known => not route.radios.starts_with(known.radios))
  @routes.push(route)
}

// Shortens every route that crosses the link, so that it ends just before it.
pub fn Cache.cut(edit self, link: Link) {
  stumps = @routes.filter_map(known => known.up_to(try known.find_link(link)))
  @routes.retain(known => known.find_link(link) is none)
  for stump in stumps { @learn(stump) }
}

// Finishes a route that has come as far as this radio, in the fewest hops that don't lead back
// through it. Of equally short ways, the newest is the likeliest to work still.
pub fn Cache.complete(self, so_far: Route, target: RadioId) -> Route? {
  var best: Route? = none
  for known in reverse @routes {
    position = known.radios.find(target) else continue
    if best is some(shortest) and shortest.hops() <= so_far.hops() + position { continue }
    if so_far.joined(known.up_to(position)) is some(whole) { best = whole }
  }

  best
}
