// The routes that one radio remembers.
import ./route { Link, RadioId, Route }

pub type Cache {
  // Each route stands for its beginnings too, so one that begins another isn't kept. The oldest
  // comes first.
  pub readonly routes: List<Route>,
  // Every link that a route may cross. A radio hears of each break many times, mostly of links
  // that it doesn't use, and this spares it a search of its routes.
  links: Set<(RadioId, RadioId)>,
}

pub fn Cache.new() -> Cache { Cache { routes: [], links: Set() } }

pub fn Cache.learn(edit self, route: Route) {
  if route.hops() == 0 or @routes.any(known => known.starts_with(route)) { return }
  @routes.retain(known => not route.starts_with(known))
  for hop in 0..route.hops() { @links.add(route.link(hop).key()) }
  @routes.push(route)
}

// Shortens every route that crosses the link, so that it ends just before it.
pub fn Cache.cut(edit self, link: Link) {
  if not @links.has(link.key()) { return }
  stumps = @routes.filter_map(known => known.up_to(try known.find_link(link)))
  @routes.retain(known => known.find_link(link) is none)
  @links.swap_remove(link.key())
  for stump in stumps { @learn(stump) }
}

// Finishes a route that has come as far as this radio, in the fewest hops that don't lead back
// through it. Of equally short ways, the newest is the likeliest to work still.
pub fn Cache.complete(self, so_far: Route, target: RadioId) -> Route? {
  var best: Route? = none
  for known in reverse @routes {
    position = known.radios.find(target) else continue
    if best is some(shortest) and shortest.hops() <= so_far.hops() + position { continue }
    if so_far.joined(known.up_to(position)) is some(whole) { best = whole }
  }

  best
}
