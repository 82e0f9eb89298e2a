// What the tests in radio/ share, and two tests of a radio's speed. The tests of each rule are
// beside its part: first those of one radio, and then whole scenarios.
import random
import ./helpers { route_of }

const discovery = DiscoveryId { sender: 0, number: 0 }
const first_request = RequestId { discovery, attempt: 0 }

fn request_by(path: [RadioId], radius: Size = 8, attempt: Size = 0) -> Request {
  Request { id: RequestId { discovery, attempt }, target: 9, radius, path: route_of(path) }
}

fn envelope_on(route: [RadioId], hop: Size, body: Body = :packet(7)) -> Envelope {
  Envelope { route: route_of(route), hop, body }
}

fn Radio.hears(edit self, request: Request) -> Output { @handle(:heard(:request(request))) }

fn Radio.gets(edit self, envelope: Envelope) -> Output { @handle(:heard(:envelope(envelope))) }

const broken = Link { from: 2, to: 3 }

fn Radio.routes_at(edit self, now: Duration) -> List<List<RadioId>> {
  expect @handle(:clock(now)) == Output {}
  @cache.routes().map(route => route.radios)
}

// It has sent packet 7 by 0 > 1 > 2 > 3 > 9.
fn sender_with(max_resends: Size) -> Radio {
  var radio = Radio(0, widest_radius: 8, max_resends: max_resends)
  _ = radio.gets(envelope_on([1, 2, 3, 9], 0))
  expect radio.handle(:send(7, 9)).envelopes == [envelope_on([0, 1, 2, 3, 9], 0)]
  radio
}

fn word_that(fate: Fate, hop: Size = 1) -> Envelope {
  envelope_on([2, 1, 0], hop, :error(broken, 7, fate))
}

// It remembers 20,000 routes, through neighbors from 100 to 299 and on to radios from 300 to 399.
fn crowded_radio() -> Radio {
  var radio = Radio(0, widest_radius: 8, lifetime: 10s)
  for near in 100..300 {
    for far in 300..400 { _ = radio.gets(envelope_on([near, far], 0)) }
  }

  radio
}

// This runs out of time if hearing a message means going through every remembered route.
test "a radio that remembers many routes is still quick to hear any kind of message" {
  var radio = crowded_radio(), rng = random.new(1)
  for _ in 0..100_000 {
    (near, far) = (100 + rng.below(200), 300 + rng.below(100))
    _ = radio.gets(envelope_on([near, far], 0))
    _ = radio.gets(envelope_on([near, far], 0, :error(broken, 7, :salvaged)))
    _ = radio.gets(envelope_on([near, far], 0, :reply(first_request, route_of([far, near]))))
    _ = radio.hears(Request { ..request_by([far, near]), broken: [broken] })
  }

  expect radio.cache.routes().size == 20_000
}

// This runs out of time if finding no route means going through every remembered one.
test "a radio that remembers many routes is still quick to find that it has none to a target" {
  var radio = crowded_radio()

  // It once knew the way to 9, until that broke or expired.
  _ = radio.gets(envelope_on([2, 3, 9], 0))
  _ = radio.handle(:clock(5s))
  for known in crowded_radio().cache.routes() { _ = radio.gets(envelope_on(known.radios[1..], 0)) }
  _ = radio.handle(each(Event.clock(10s), Event.heard(:envelope(word_that(:salvaged)))))

  // It's searching for 9 and for a stranger, and is asked for both.
  for target in [9, 10] {
    expect radio.handle(:send(target, target)).requests.size == 1
  }

  for attempt in 0..200_000 {
    request = Request { ..request_by([100], attempt: attempt), target: 9 + attempt % 2 }
    expect radio.hears(request).requests.size == 1
  }
}
