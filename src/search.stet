// A sender's side of a discovery: how far to ask, how long to wait, and when to give up.
import ./messages { DiscoveryId, PacketId, RequestId, hop_time }
import ./route { Link }

// Once a request has gone as far as any route could, only a change in the network can help. So it's
// repeated after each of these pauses.
const retry_pauses: List<Duration> = [1s, 2s, 4s]

pub type Search {
  pub readonly request: RequestId,  // the latest one
  pub readonly radius: Size,
  widest_radius: Size,
  retries: Size,
  pub readonly broken: List<Link>,         // each of its requests warns of these
  pub readonly asked_for: List<PacketId>,  // the packets that were waiting when it went out
  pub readonly latecomers: List<PacketId>,
}

pub fn Search.new(
  discovery: DiscoveryId,
  widest_radius: Size,
  packets: [PacketId],
  take broken: List<Link> = [],
) -> Search {
  Search {
    request: RequestId { discovery, attempt: 0 },
    radius: 1,
    widest_radius,
    retries: 0,
    broken,
    asked_for: copy packets,
    latecomers: [],
  }
}

pub fn Search.add(edit self, packet: PacketId) { @latecomers.push(packet) }

pub fn Search.packets(self) -> List<PacketId> { @asked_for + @latecomers }

// How long to wait before the next request. There's a hop to spare, so that the farthest reply
// never ties with the timer.
pub fn Search.wait(self) -> Duration {
  round_trip = hop_time * (2 * @radius + 1)
  if @radius >= @widest_radius and @retries < retry_pauses.size {
    round_trip + retry_pauses[@retries]
  } else {
    round_trip
  }
}

// Moves on to the next request. Returns false if it's time to give up.
pub fn Search.advance(edit self) -> Bool {
  if @radius < @widest_radius {
    @radius = min(2 * @radius, @widest_radius)
  } else if @retries < retry_pauses.size {
    @retries += 1
  } else {
    return false
  }

  @request.attempt += 1
  @asked_for.append(@latecomers.take())
  true
}

test "the radius doubles until it covers the network, and then the pauses do" {
  var search = Search(DiscoveryId { sender: 0, number: 0 }, widest_radius: 5, packets: [0])
  var plan: List<(Size, Duration)> = [(search.radius, search.wait())]
  while search.advance() { plan.push((search.radius, search.wait())) }
  expect plan
    == [(1, 30ms), (2, 50ms), (4, 90ms), (5, 1110ms), (5, 2110ms), (5, 4110ms), (5, 110ms)]
  expect search.request.attempt == 6
}

test "a packet is a latecomer until a request goes out after it" {
  var search = Search(DiscoveryId { sender: 0, number: 0 }, widest_radius: 5, packets: [0])
  search.add(1)
  expect search.asked_for == [0] and search.latecomers == [1]
  expect search.advance()
  expect search.asked_for == [0, 1] and search.latecomers.is_empty()
}
