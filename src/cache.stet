// The routes that one radio remembers, and the links that it takes to be broken.
import bitset { BitSet }
import ./route { Link, LinkKey, RadioId, Route, begins_any, crosses, crosses_any, keys_of }

// Of two memories, the one with the higher `serial` is the newer.
pub data Memory { route: Route, serial: Size }

fn Memory.supersedes(self, other: Memory) -> Bool {
  @route.starts_with(other.route) and (@route.hops() > other.route.hops() or @serial > other.serial)
}

pub type Cache {
  // Each route stands for its beginnings too, so one that begins another isn't kept. They're in
  // dictionary order, so a route's beginnings and continuations can only be next to its own place.
  pub readonly memories: List<Memory>,
  next_serial: Size,
  // The links that have been cut, and that no route has been learned across since.
  distrusted: Set<LinkKey>,
  // Every link on its routes, and some that lay beyond a cut. A radio hears of each break many
  // times, mostly of links that it doesn't use, and this spares it a search of its routes.
  maybe_used: Set<LinkKey>,
  // The radios on its routes. A radio is mostly asked for ones that it doesn't know, and this
  // spares it a search for those.
  named: BitSet,
}
  claim every known in @memories { known.route.hops() > 0 }
  claim every known in @memories {
    every radio in known.route.radios { @named.has(radio) }
  }
  claim every known in @memories {
    every hop in 0..known.route.hops() { @maybe_used.has(known.route.link(hop).key()) }
  }
  // So none of its routes crosses a distrusted link.
  claim every key in @maybe_used { not @distrusted.has(key) }

pub spec fn Cache.avoids(self, link: Link) -> Bool {
  every known in @memories { not crosses(known.route.radios, link) }
}

spec fn covers(memories: [Memory], way: [RadioId]) -> Bool {
  way.size > 1 and any known in memories { way.is_prefix_of(known.route.radios) }
}

pub spec fn Cache.knows(self, way: [RadioId]) -> Bool { covers(@memories, way) }

// Whether it knows the route, and no shorter way to the same radio.
pub spec fn Cache.prefers(self, route: Route) -> Bool {
  @knows(route.radios) and every way: List<RadioId> {
    if @knows(way) and way[way.size - 1] == route.last() { route.radios.size <= way.size }
  }
}

// Whether the memory's route is some or all of one in this cache, and just as old.
pub spec fn Cache.is_source_of(self, memory: Memory) -> Bool {
  any was in @memories {
    memory.route.radios.is_prefix_of(was.route.radios) and memory.serial == was.serial
  }
}

pub fn Cache.new() -> Cache {
  Cache { memories: [], next_serial: 0, distrusted: Set(), maybe_used: Set(), named: BitSet() }
}

// The oldest comes first.
pub fn Cache.routes(self) -> List<Route> {
  @memories.sorted_by(known => known.serial).map(known => known.route)
}

pub fn Cache.distrusts(self, link: Link) -> Bool { @distrusted.has(link.key()) }

pub fn Cache.learn(edit self, route: Route) {
  claim every way: List<RadioId> {
    @knows(way) == ((old self).knows(way) or (way.size > 1 and way.is_prefix_of(route.radios)))
  }

  claim every known in @memories { known.route == route or (old @memories).has(known) }

  claim every link: Link {
    @distrusts(link) == ((old self).distrusts(link) and not crosses(route.radios, link))
  }

  if route.hops() == 0 { return }
  position = @memories.partition_point(known => known.route.radios < route.radios)
  if position < @memories.size and @memories[position].route.starts_with(route) { return }

  for hop in 0..route.hops() {
    invariant every key: LinkKey {
      is_done = any done in 0..hop { route.link(done).key() == key }
      @maybe_used.has(key) == ((old @maybe_used).has(key) or is_done)
        and @distrusted.has(key) == ((old @distrusted).has(key) and not is_done)
    }

    key = route.link(hop).key()
    if @maybe_used.add(key) { @distrusted.swap_remove(key) }
  }

  for done, radio in route.radios {
    invariant every other: RadioId {
      if (old @named).has(other) or route.radios[..done].has(other) { @named.has(other) }
    }

    @named.add(radio)
  }

  memory = Memory { route, serial: @next_serial }
  @next_serial += 1
  if position > 0 and route.starts_with(@memories[position - 1].route) {
    @memories[position - 1] = memory
  } else {
    @memories.insert(position, memory)
  }
}

// Distrusts the links, and shortens every route that crosses one. They're cut at once, so their
// order doesn't decide which of two routes stays.
pub fn Cache.cut(edit self, breaks: [Link]) {
  claim every link in breaks { @avoids(link) }
  claim every known in @memories { (old self).is_source_of(known) }

  // It forgets the ways that cross one of the links, and nothing else.
  claim every way: List<RadioId> {
    @knows(way) == ((old self).knows(way) and not any link in breaks { crosses(way, link) })
  }

  claim every other: Link {
    @distrusts(other)
      == ((old self).distrusts(other) or any link in breaks { link.joins(other.from, other.to) })
  }

  if breaks.any(link => @maybe_used.has(link.key())) { @shorten(keys_of(breaks)) }
  prove every link in breaks { not @maybe_used.has(link.key()) }
  for done, link in breaks {
    invariant every key: LinkKey {
      @distrusted.has(key)
        == ((old @distrusted).has(key) or any cut in breaks[..done] { cut.key() == key })
    }

    @distrusted.add(link.key())
  }
}

// Learns the routes, and then cuts every route at each of the breaks.
pub fn Cache.take_in(edit self, routes: [Route], breaks: [Link]) {
  claim every way: List<RadioId> {
    @knows(way)
      == (((old self).knows(way) or (way.size > 1 and begins_any(way, routes)))
        and not any link in breaks { crosses(way, link) })
  }

  claim every known in @memories {
    (old self).is_source_of(known) or begins_any(known.route.radios, routes)
  }

  claim every link in breaks { @distrusts(link) }
  claim every link: Link {
    if @distrusts(link) {
      (old self).distrusts(link) or any cut in breaks { cut.joins(link.from, link.to) }
    }
  }

  claim every link: Link {
    if (old self).distrusts(link) and not @distrusts(link) {
      any route in routes { crosses(route.radios, link) }
    }
  }

  for done, route in routes {
    invariant every way: List<RadioId> {
      @knows(way) == ((old self).knows(way) or (way.size > 1 and begins_any(way, routes[..done])))
    }

    @learn(route)
  }

  @cut(breaks)
}

// Shortens every route that crosses one of the links, and what's left of it keeps its age. Unlike a
// cut, this doesn't hold the links to be broken.
pub fn Cache.shorten(edit self, links: Set<LinkKey>) {
  claim every way: List<RadioId> {
    @knows(way) == ((old self).knows(way) and not crosses_any(way, links))
  }

  claim every known in @memories { (old self).is_source_of(known) }
  claim every link: Link { @distrusts(link) == (old self).distrusts(link) }
  claim every key in links { not @maybe_used.has(key) }

  for edit known in @memories {
    if known.route.before_any(links) is some(stump) { known.route = stump }
  }

  @memories = without_spares(@memories.take())
  for key in links { @maybe_used.swap_remove(key) }
  @named = radios_on(@memories)
}

fn radios_on(memories: [Memory]) -> BitSet {
  claim every known in memories {
    every radio in known.route.radios { result.has(radio) }
  }

  var radios = BitSet()
  for known in memories {
    for radio in known.route.radios { radios.add(radio) }
  }

  radios
}

// Drops each route that has no hops, begins a longer one, or is the same as a newer one. They have
// to have been in dictionary order before they were cut, which puts such routes side by side.
fn without_spares(take memories: List<Memory>) -> List<Memory> {
  claim every known in result { (old memories).has(known) and known.route.hops() > 0 }
  claim every way: List<RadioId> { covers(result, way) == covers(old memories, way) }

  var kept = List<Memory>()
  for next in take memories {
    if next.route.hops() == 0 { continue }
    if kept.last() is some(last) {
      if last.supersedes(next) { continue }
      if next.supersedes(last) { _ = kept.pop() }
    }

    kept.push(next)
  }

  kept
}

// Whether the way leads from the end of a route to the target, and not back through that route.
pub spec fn finishes(way: [RadioId], so_far: [RadioId], target: RadioId) -> Bool {
  way.size > 1
    and so_far.size > 0
    and way[0] == so_far[so_far.size - 1]
    and way[way.size - 1] == target
    and every i in 1..way.size { not so_far.has(way[i]) }
}

// Finishes a route that has come as far as this radio, in the fewest hops that don't lead back
// through it. Of equally short ways, the newest is the likeliest to work still.
pub fn Cache.complete(self, so_far: Route, target: RadioId) -> Route? {
  claim if result is some(whole) {
    so_far.radios.is_prefix_of(whole.radios) and whole.last() == target
  }

  // The rest is a way that it remembers.
  claim if result is some(whole) and so_far.last() != target {
    @knows(whole.radios[so_far.hops()..])
  }

  // It finds a route if any remembered way will do, and none of those is shorter.
  claim every way: List<RadioId> {
    if @knows(way) and finishes(way, so_far.radios, target) {
      result is some(whole) and whole.radios.size < so_far.radios.size + way.size
    }
  }

  if not @named.has(target) { return none }

  var best: Route? = none, best_serial: Size = 0
  for known in @memories {
    position = known.route.radios.find(target) else continue
    if best is some(rival) {
      hops = so_far.hops() + position
      if rival.hops() < hops or (rival.hops() == hops and best_serial > known.serial) { continue }
    }

    if so_far.joined(known.route.up_to(position)) is some(whole) {
      (best, best_serial) = (whole, known.serial)
    }
  }

  best
}
