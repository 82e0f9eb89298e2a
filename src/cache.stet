// The routes that one radio remembers, and the links that it takes to be broken.
import ./route { Link, LinkKey, RadioId, Route, begins_any, crosses, crosses_any }

type Belief = works | broken

pub type Cache {
  // Each route stands for its beginnings too, so one that begins another isn't kept. The oldest
  // comes first.
  pub readonly routes: List<Route>,
  // The last that it learned of each link. A radio hears of each break many times, mostly of links
  // that it doesn't use, and this also spares it a search of its routes.
  links: Map<LinkKey, Belief>,
}
  claim every route in @routes {
    every hop in 0..route.hops() { @links.get(route.link(hop).key()) == :works }
  }

pub spec fn Cache.avoids(self, link: Link) -> Bool {
  every route in @routes { not crosses(route.radios, link) }
}

pub spec fn Cache.knows(self, way: [RadioId]) -> Bool {
  way.size > 1 and any route in @routes { way.is_prefix_of(route.radios) }
}

// Whether it knows the route, and no shorter way to the same radio.
pub spec fn Cache.prefers(self, route: Route) -> Bool {
  @knows(route.radios) and every way: List<RadioId> {
    if @knows(way) and way[way.size - 1] == route.last() { route.radios.size <= way.size }
  }
}

pub fn Cache.new() -> Cache { Cache { routes: [], links: Map() } }

// Whether the link has been cut, and no route across it has been learned since.
pub fn Cache.distrusts(self, link: Link) -> Bool { @links.get(link.key()) == :broken }

pub spec fn Cache.trusts(self, way: [RadioId]) -> Bool {
  every i in 1..way.size { not @distrusts(Link { from: way[i - 1], to: way[i] }) }
}

// The route as far as its first link that's distrusted.
pub fn Cache.trusted_part(self, route: Route) -> Route {
  claim every way: List<RadioId> {
    way.is_prefix_of(result.radios) == (way.is_prefix_of(route.radios) and @trusts(way))
  }

  for hop in 0..route.hops() {
    if @distrusts(route.link(hop)) { return route.up_to(hop) }
  }

  route
}

pub fn Cache.learn(edit self, route: Route) {
  claim every way: List<RadioId> {
    @knows(way) == ((old self).knows(way) or (way.size > 1 and way.is_prefix_of(route.radios)))
  }

  claim every known in @routes { known == route or (old @routes).has(known) }
  claim every link: Link {
    @distrusts(link) == ((old self).distrusts(link) and not crosses(route.radios, link))
  }

  if route.hops() == 0 or @routes.any(known => known.starts_with(route)) { return }
  @routes.retain(known => not route.starts_with(known))
  for hop in 0..route.hops() {
    invariant every done in 0..hop { @links.get(route.link(done).key()) == :works }
    invariant every key: LinkKey {
      @links.get(key) == (old @links).get(key)
        or (@links.get(key) == :works and any done in 0..hop { route.link(done).key() == key })
    }

    @links[route.link(hop).key()] = :works
  }

  @routes.push(route)
}

// Distrusts the links, and shortens every route that crosses one. They're cut at once, so their
// order doesn't decide which of two routes stays.
pub fn Cache.cut(edit self, breaks: [Link]) {
  claim every link in breaks { @avoids(link) }
  claim every known in @routes {
    any was in old @routes { known.radios.is_prefix_of(was.radios) }
  }

  // It forgets the ways that cross one of the links, and nothing else.
  claim every way: List<RadioId> {
    @knows(way) == ((old self).knows(way) and not any link in breaks { crosses(way, link) })
  }

  claim every other: Link {
    @distrusts(other)
      == ((old self).distrusts(other) or any link in breaks { link.joins(other.from, other.to) })
  }

  if breaks.any(link => @links.get(link.key()) == :works) {
    @forget(Set.of(breaks.map(link => link.key())))
  }

  for link in breaks { @links[link.key()] = :broken }
}

// Learns the routes, and then cuts every route at each of the breaks.
pub fn Cache.take_in(edit self, routes: [Route], breaks: [Link]) {
  claim every way: List<RadioId> {
    @knows(way)
      == (((old self).knows(way) or (way.size > 1 and begins_any(way, routes)))
        and not any link in breaks { crosses(way, link) })
  }

  claim every way: List<RadioId> {
    if way.size > 1 and begins_any(way, routes) { @knows(way) == @trusts(way) }
  }

  claim every known in @routes {
    any source in old @routes + routes { known.first() == source.first() }
  }

  claim every link in breaks { @distrusts(link) }
  claim every link: Link {
    if @distrusts(link) {
      (old self).distrusts(link) or any cut in breaks { cut.joins(link.from, link.to) }
    }
  }

  claim every link: Link {
    if (old self).distrusts(link) and not @distrusts(link) {
      any route in routes { crosses(route.radios, link) }
    }
  }

  for route in routes { @learn(route) }
  @cut(breaks)
}

// Shortens every route that crosses one of the links, and what's left of it keeps its age. Unlike a
// cut, this doesn't hold the links to be broken.
pub fn Cache.forget(edit self, links: Set<LinkKey>) {
  claim every way: List<RadioId> {
    @knows(way) == ((old self).knows(way) and not crosses_any(way, links))
  }

  claim every known in @routes {
    any was in old @routes { known.radios.is_prefix_of(was.radios) }
  }

  claim every link: Link { @distrusts(link) == (old self).distrusts(link) }

  // From the oldest on, so that of two that become the same, the newer stays.
  var position: Size = 0
  while position < @routes.size {
    invariant position <= @routes.size
    invariant every done in 0..position { not crosses_any(@routes[done].radios, links) }
    invariant every known in @routes {
      any was in old @routes { known.radios.is_prefix_of(was.radios) }
    }

    invariant every way: List<RadioId> {
      if (old self).knows(way) and not crosses_any(way, links) { @knows(way) }
    }

    if @routes[position].before_any(links) is some(stump) {
      @routes.remove(position)
      if stump.hops() == 0 or @routes.any(known => known.starts_with(stump)) { continue }
      @routes.insert(position, stump)
    }

    position += 1
  }
}

// Whether the way leads from the end of a route to the target, and not back through that route.
pub spec fn finishes(way: [RadioId], so_far: [RadioId], target: RadioId) -> Bool {
  way.size > 1
    and so_far.size > 0
    and way[0] == so_far[so_far.size - 1]
    and way[way.size - 1] == target
    and every i in 1..way.size { not so_far.has(way[i]) }
}

// Finishes a route that has come as far as this radio, in the fewest hops that don't lead back
// through it. Of equally short ways, the newest is the likeliest to work still.
pub fn Cache.complete(self, so_far: Route, target: RadioId) -> Route? {
  claim if result is some(whole) {
    so_far.radios.is_prefix_of(whole.radios) and whole.last() == target
  }

  // The rest is a way that it remembers.
  claim if result is some(whole) and so_far.last() != target {
    @knows(whole.radios[so_far.hops()..])
  }

  // It finds a route if any remembered way will do, and none of those is shorter.
  claim every way: List<RadioId> {
    if @knows(way) and finishes(way, so_far.radios, target) {
      result is some(whole) and whole.radios.size < so_far.radios.size + way.size
    }
  }

  var best: Route? = none
  for known in reverse @routes {
    position = known.radios.find(target) else continue
    if best is some(shortest) and shortest.hops() <= so_far.hops() + position { continue }
    if so_far.joined(known.up_to(position)) is some(whole) { best = whole }
  }

  best
}
