// When each link that one radio remembers will expire.
import ./route { Link, LinkKey }

pub type Lifetime = Duration where it > 0s

pub type Expiry {
  pub readonly lifetime: Lifetime?,  // with none, no link is timed
  pub readonly now: Duration,        // the last time that the radio was told
  deadlines: Map<LinkKey, Duration>,
}

pub fn Expiry.new(lifetime: Lifetime?, now: Duration = 0s) -> Expiry {
  Expiry { lifetime, now, deadlines: Map() }
}

pub fn Expiry.renew(edit self, link: Link) {
  lifetime = @lifetime else return
  @deadlines[link.key()] = @now + lifetime
}

// Moves on toward a time. If links expire by then, it stops at the first instant that any do, and
// returns those.
pub fn Expiry.advance(edit self, time: Duration) -> Set<LinkKey>? {
  var next = time, expired = Set<LinkKey>()
  for _, deadline in @deadlines { next = min(next, deadline) }
  for key, deadline in @deadlines {
    if deadline == next { expired.add(key) }
  }

  @now = next
  if expired.is_empty() { return none }
  for key in expired { @deadlines.swap_remove(key) }
  expired
}

test "links expire an instant at a time, one lifetime after their last renewal in either direction" {
  var expiry = Expiry(10s)
  for to in [1, 2, 3] { expiry.renew(Link { from: 0, to }) }
  expect expiry.advance(4s) is none
  expiry.renew(Link { from: 2, to: 0 })
  expect expiry.advance(9999ms) is none
  expect expiry.advance(14s) == Set.of([(0, 1), (0, 3)])
  expect expiry.advance(14s) == Set.of([(0, 2)])
  expect expiry.advance(1h) is none and expiry.now == 1h
}
