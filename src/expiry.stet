// When each link that one radio remembers will expire.
import ./route { Link, LinkKey, RadioId, Route, begins_any, crosses }

pub type Lifetime = Duration where it > 0s

pub type Expiry {
  pub readonly lifetime: Lifetime?,  // with none, no link is timed
  pub readonly now: Duration,        // the last time that the radio was told
  deadlines: Map<LinkKey, Duration>,
  // Nothing expires before this, which spares most searches of the deadlines.
  quiet_until: Duration,
}
  claim every _, deadline in @deadlines { @lifetime is not none and @quiet_until <= deadline }

pub spec fn Expiry.deadline(self, key: LinkKey) -> Duration? { @deadlines.get(key) }

pub spec fn Expiry.is_due(self, key: LinkKey, time: Duration) -> Bool {
  @deadline(key) is some(deadline) and deadline <= time
}

pub spec fn Expiry.times(self, way: [RadioId]) -> Bool {
  every i in 1..way.size {
    @deadline(Link { from: way[i - 1], to: way[i] }.key()) is not none
  }
}

// Whether one of the way's links expires by then.
pub spec fn Expiry.cuts(self, way: [RadioId], time: Duration) -> Bool {
  (any i in 1..way.size { @is_due(Link { from: way[i - 1], to: way[i] }.key(), time) })
}

pub fn Expiry.new(lifetime: Lifetime?, now: Duration = 0s) -> Expiry {
  Expiry { lifetime, now, deadlines: Map(), quiet_until: now }
}

pub fn Expiry.renew(edit self, link: Link) {
  lifetime = @lifetime else return
  @deadlines[link.key()] = @now + lifetime
  @quiet_until = min(@quiet_until, @now + lifetime)
}

fn Expiry.renew_along(edit self, route: Route) {
  claim @lifetime == old @lifetime and @now == old @now
  claim if @lifetime is some(lifetime) {
    every link: Link {
      @deadline(link.key())
        == if crosses(route.radios, link) {
          @now + lifetime
        } else {
          (old self).deadline(link.key())
        }
    }
  }

  claim if @lifetime is not none {
    every way: List<RadioId> {
      if (old self).times(way) or way.is_prefix_of(route.radios) { @times(way) }
    }
  }

  for hop in 0..route.hops() { @renew(route.link(hop)) }
  prove @lifetime is none or @times(route.radios)
}

pub fn Expiry.renew_all(edit self, routes: [Route]) {
  claim @lifetime == old @lifetime and @now == old @now
  claim if @lifetime is some(lifetime) {
    every link: Link {
      is_renewed = any way: List<RadioId> { begins_any(way, routes) and crosses(way, link) }
      @deadline(link.key())
        == if is_renewed { @now + lifetime } else { (old self).deadline(link.key()) }
    }
  }

  claim if @lifetime is not none {
    every way: List<RadioId> {
      if (old self).times(way) or begins_any(way, routes) { @times(way) }
    }
  }

  for route in routes { @renew_along(route) }
}

// Moves on toward a time. If links expire by then, it stops at the first instant that any do, and
// returns those.
pub fn Expiry.advance(edit self, time: Duration) -> Set<LinkKey>? {
  claim @lifetime == old @lifetime
  claim every key: LinkKey {
    if result is some(expired) and expired.has(key) {
      (old self).is_due(key, time) and @deadline(key) is none
    } else {
      @deadline(key) == (old self).deadline(key)
    }
  }

  claim if result is none and @lifetime is not none { @now == time }
  claim if result is none {
    every key: LinkKey { not @is_due(key, time) }
  }

  lifetime = @lifetime else return none
  if @quiet_until <= time {
    @quiet_until = time + lifetime
    for _, deadline in @deadlines { @quiet_until = min(@quiet_until, deadline) }
  }

  @now = min(time, @quiet_until)
  if time < @quiet_until { return none }

  now = @now
  expired = Set.of(@deadlines.filter((_, deadline) => deadline == now).keys())
  @deadlines.retain((_, deadline) => deadline != now)
  expired
}

test "links expire an instant at a time, one lifetime after their last renewal in either direction" {
  var expiry = Expiry(10s)
  for to in [1, 2, 3] { expiry.renew(Link { from: 0, to }) }
  expect expiry.advance(4s) is none
  expiry.renew(Link { from: 2, to: 0 })
  expect expiry.advance(9999ms) is none
  expect expiry.advance(14s) == Set.of([(0, 1), (0, 3)])
  expect expiry.advance(14s) == Set.of([(0, 2)])
  expect expiry.advance(1h) is none and expiry.now == 1h
}
