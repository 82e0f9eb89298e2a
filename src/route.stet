// Routes. Only this module can build one, so its claims hold of every route in the program.

// A radio's position in the scenario's list of radios.
pub type RadioId = Size

// The hop between two radios. It works in both directions, or in neither.
pub data Link { from: RadioId, to: RadioId }

pub fn Link.joins(self, a: RadioId, b: RadioId) -> Bool {
  (@from == a and @to == b) or (@from == b and @to == a)
}

// The same for both directions.
pub type LinkKey = (RadioId, RadioId)

pub fn Link.key(self) -> LinkKey { (min(@from, @to), max(@from, @to)) }

pub fn keys_of(links: [Link]) -> Set<LinkKey> { Set.of(links.map(link => link.key())) }

pub type Route { pub readonly radios: List<RadioId> }
  claim @radios.size > 0
  // No route names a radio twice.
  claim every j in 0..@radios.size {
    every i in 0..j { @radios[i] != @radios[j] }
  }

// The route of something that hasn't left this radio yet.
pub fn Route.at(radio: RadioId) -> Route { Route { radios: [radio] } }

pub fn Route.first(self) -> RadioId { @radios[0] }

pub fn Route.last(self) -> RadioId { @radios[@radios.size - 1] }

pub fn Route.hops(self) -> Size { @radios.size - 1 }

pub fn Route.link(self, hop: Int) -> Link {
  require 0 <= hop < @hops()

  Link { from: @radios[hop], to: @radios[hop + 1] }
}

pub fn Route.up_to(self, position: Int) -> Route {
  require 0 <= position < @radios.size

  Route { radios: copy @radios[..position + 1] }
}

pub fn Route.onward_from(self, position: Int) -> Route {
  require 0 <= position < @radios.size

  Route { radios: copy @radios[position..] }
}

pub fn Route.reversed(self) -> Route { Route { radios: @radios.reversed() } }

pub fn Route.starts_with(self, start: Route) -> Bool {
  claim result == start.radios.is_prefix_of(@radios)

  // A radio's routes often start alike, so testing the far end first rules most of them out.
  @radios.get(start.hops()) == start.last() and @radios.starts_with(start.radios)
}

// Adds a radio at the end. Returns none if the route already names it.
pub fn Route.extended(self, radio: RadioId) -> Route? {
  claim (result is none) == @radios.has(radio)
  claim if result is some(longer) { longer.radios == @radios + [radio] }

  if @radios.has(radio) { return none }
  Route { radios: @radios + [radio] }
}

// Carries on by a route that starts where this one ends. Returns none if it starts elsewhere, or
// leads back through this one.
pub fn Route.joined(self, onward: Route) -> Route? {
  claim if result is some(whole) { whole.radios == @radios + onward.radios[1..] }

  rest = onward.radios[1..]
  if onward.first() != @last() or rest.any(radio => @radios.has(radio)) { return none }
  Route { radios: @radios + rest }
}

// Whether one of the route's hops is over the link, in either direction.
pub spec fn crosses(radios: [RadioId], link: Link) -> Bool {
  (any i in 1..radios.size {
    (radios[i - 1] == link.from and radios[i] == link.to)
      or (radios[i - 1] == link.to and radios[i] == link.from)
  })
}

pub spec fn begins_any(way: [RadioId], routes: [Route]) -> Bool {
  any route in routes { way.is_prefix_of(route.radios) }
}

pub spec fn crosses_any(radios: [RadioId], links: Set<LinkKey>) -> Bool {
  (any i in 1..radios.size { links.has(Link { from: radios[i - 1], to: radios[i] }.key()) })
}

// The part before the first of these links that it crosses, or none if it crosses none.
pub fn Route.before_any(self, links: Set<LinkKey>) -> Route? {
  claim (result is none) == not crosses_any(@radios, links)
  claim if result is some(stump) {
    stump.radios.is_prefix_of(@radios)
      and stump.hops() < @hops()
      and links.has(@link(stump.hops()).key())
      and not crosses_any(stump.radios, links)
  }

  for position in 0..@hops() {
    if links.has(@link(position).key()) { return @up_to(position) }
  }

  none
}

// Each route as far as the first of these links that it crosses.
pub fn stop_before(take routes: List<Route>, links: Set<LinkKey>) -> List<Route> {
  claim every way: List<RadioId> {
    begins_any(way, result) == (begins_any(way, old routes) and not crosses_any(way, links))
  }

  claim every part in result {
    any route in old routes { part.first() == route.first() }
  }

  if links.is_empty() { return routes }
  for edit route in routes {
    if route.before_any(links) is some(stump) { route = stump }
  }

  routes
}

// Whether the way is a listener's hop to the start of a branch, and then some of the branch. If the
// branch passes through the listener, the way stops before that, or else begins there.
spec fn follows(way: [RadioId], branch: [RadioId], listener: RadioId) -> Bool {
  if branch.find(listener) is some(own) {
    way.is_prefix_of([listener] + branch[..own]) or way.is_prefix_of(branch[own..])
  } else {
    way.is_prefix_of([listener] + branch)
  }
}

// Whether the way follows the route from the speaker, toward either of its ends.
pub spec fn Route.teaches(self, way: [RadioId], speaker: RadioId, listener: RadioId) -> Bool {
  opaque
  @radios.find(speaker) is some(position)
    and (follows(way, @radios[..position + 1].reversed(), listener)
      or follows(way, @radios[position..], listener))
}

// A route teaches only its own links, and the one from its speaker to the listener.
pub proof fn Route.teaches_own_links(self, speaker: RadioId, listener: RadioId) {
  claim every way: List<RadioId> {
    every link: Link {
      if @teaches(way, speaker, listener) and crosses(way, link) {
        crosses(@radios, link) or link.joins(speaker, listener)
      }
    }
  }
}

// What a listener can learn when it hears a speaker on this route. It's one hop from the speaker,
// so it can follow the route from there in both directions. Each fragment starts at the listener.
pub fn Route.fragments(self, speaker: RadioId, listener: RadioId) -> List<Route> {
  claim every fragment in result { fragment.first() == listener }
  claim every way: List<RadioId> {
    @teaches(way, speaker, listener) == any fragment in result { way.is_prefix_of(fragment.radios) }
  }

  position = @radios.find(speaker) else return []
  var fragments = List<Route>()
  for branch in [@up_to(position).reversed(), @onward_from(position)] {
    // A branch that passes through the listener gives two fragments, so that neither is a loop.
    if branch.radios.find(listener) is some(own) {
      fragments.push(Route { radios: [listener] + branch.radios[..own] })
      fragments.push(branch.onward_from(own))
    } else {
      fragments.push(Route { radios: [listener] + branch.radios })
    }
  }

  fragments
}
