// What goes over the air.
import ./route { Link, RadioId, Route }

// How long one transmission takes.
pub const hop_time = 10ms

// A packet's position among all of the user's packets.
pub type PacketId = Size

pub data DiscoveryId { sender: RadioId, number: Size }

// A discovery floods one request after another, and `attempt` counts them from 0.
pub data RequestId { discovery: DiscoveryId, attempt: Size }

// A broadcast that asks the way to `target`, and goes at most `radius` hops. `path` has the radios
// that it has passed, from its sender to the one that's speaking. `broken` has the links that its
// sender has lately lost, so that nobody answers with a route that's known to be stale.
pub data Request {
  id: RequestId,
  target: RadioId,
  radius: Size,
  path: Route,
  broken: List<Link> = [],
}

// What a relay did with a packet whose hop failed.
pub type Fate = dropped | salvaged

pub type Body =
  | packet(PacketId)
  | reply(request: RequestId, found: Route)
  // tells a packet's sender of a hop that failed
  | error(broken: Link, packet: PacketId, fate: Fate)

// A body that follows a route. It's crossing the hop that starts at position `hop`.
pub data Envelope { route: Route, hop: Size, body: Body } where hop < route.hops()

pub fn Envelope.speaker(self) -> RadioId { @route.radios[@hop] }

pub fn Envelope.addressee(self) -> RadioId { @route.radios[@hop + 1] }

pub fn Envelope.link(self) -> Link { @route.link(@hop) }

// The route that it teaches. A reply retraces the start of the route that it carries, so that one
// says it all.
pub fn Envelope.lesson(self) -> read Route {
  match @body {
    :packet(_) | :error(_, _, _) => @route
    :reply(_, found) => found
  }
}

// Whether it's on its last hop, and that's to this radio.
pub fn Envelope.arrives_at(self, radio: RadioId) -> Bool {
  @addressee() == radio and @route.last() == radio
}

pub type Message = request(Request) | envelope(Envelope)
