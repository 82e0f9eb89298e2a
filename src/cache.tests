import ./helpers { Ages, route_of }

fn cache_of(routes: [List<RadioId>]) -> Cache {
  var cache = Cache()
  for radios in routes { cache.learn(route_of(radios)) }
  cache
}

test "a route that begins another isn't kept beside it" {
  expect cache_of([[0], [0, 1], [0, 1, 2, 3], [0, 1, 2]]).routes() == [route_of([0, 1, 2, 3])]
}

test "the shortest way wins, and then the newest" {
  cache = cache_of([[0, 1, 9, 8], [0, 2, 9], [0, 3, 4, 9]])
  expect cache.complete(Route.at(0), 9) == route_of([0, 2, 9])
  expect cache.complete(Route.at(0), 7) is none
}

test "a way that leads back through the route so far is passed over" {
  cache = cache_of([[0, 1, 9], [0, 3, 4, 9]])
  expect cache.complete(route_of([1, 0]), 9) == route_of([1, 0, 3, 4, 9])
  expect cache.complete(route_of([4, 1, 0]), 9) is none
}

test "a cut shortens every route that crosses the link, whichever way" {
  var cache = cache_of([[0, 1, 2, 3], [0, 4, 2, 1, 5], [0, 6, 2]])
  cache.cut([Link { from: 1, to: 2 }])
  expect cache.routes() == [route_of([0, 1]), route_of([0, 4, 2]), route_of([0, 6, 2])]
}

test "of two routes that one request's warnings make the same, the newer stays" {
  var cache = cache_of([[0, 1, 9, 3], [0, 2, 9], [0, 1, 9, 4]])
  cache.cut(each([3, 4], [4, 3]).map(to => Link { from: 9, to }))
  expect cache.routes() == [route_of([0, 2, 9]), route_of([0, 1, 9])]
}

test "routes that are shortened at a link stay where they stand, and no trust changes" {
  var cache = cache_of([[0, 1, 2, 3], [0, 4, 2, 1, 5], [0, 7, 8], [0, 6, 2]])
  cache.cut([Link { from: 8, to: 9 }])
  cache.shorten(Set.of([(1, 2), (0, 7), (8, 9)]))
  expect cache.routes() == [route_of([0, 1]), route_of([0, 4, 2]), route_of([0, 6, 2])]
  expect cache.distrusts(Link { from: 8, to: 9 }) and not cache.distrusts(Link { from: 1, to: 2 })
}

test "of two routes that become the same at once, the newer stays" {
  var cache = cache_of([[0, 1, 9, 3], [0, 2, 9], [0, 1, 9, 4]])
  cache.shorten(Set.of([(3, 9), (4, 9)]))
  expect cache.routes() == [route_of([0, 2, 9]), route_of([0, 1, 9])]
}

test "a route that becomes the beginning of another goes, though it's newer" {
  var cache = cache_of([[0, 1, 9, 3], [0, 2, 9], [0, 1, 9, 4]])
  cache.shorten(Set.of([(4, 9)]))
  expect cache.routes() == [route_of([0, 1, 9, 3]), route_of([0, 2, 9])]
}

type Other = Int where 1 <= it <= 4
type Anyone = Int where 0 <= it <= 4

type Step = learn(List<Other>) | cut(from: Anyone, to: Other) | shorten(List<(Anyone, Other)>)

fn has_hop(radios: [RadioId], a: RadioId, b: RadioId) -> Bool {
  (any i in 1..radios.size { [radios[i - 1], radios[i]].sorted() == [a, b].sorted() })
}

// The model spells out every beginning of every route, so a cut only has to drop some of them.
test "agrees with a plain list of everything that's known" (steps: List<Step>, passed: Other) {
  var cache = Cache(), known = List<List<RadioId>>(), ages = Ages {}
  for step in steps {
    match step {
      :learn(others) => {
        var radios: List<RadioId> = [0]
        for other in others {
          radios.push_unique(other)
          known.push(radios)
          ages.learn(radios)
        }

        cache.learn(route_of(radios))
      }
      :cut(from, to) => {
        cache.cut([Link { from, to }])
        known.retain(radios => not has_hop(radios, from, to))
        ages.cut((a, b) => has_hop([a, b], from, to))
      }
      :shorten(hops) => {
        cache.shorten(Set.of(hops.map(((from, to)) => Link { from, to }.key())))
        known.retain(radios => not hops.any(((from, to)) => has_hop(radios, from, to)))
        ages.cut((a, b) => hops.any(((from, to)) => has_hop([a, b], from, to)))
      }
    }

    expect cache.routes().map(route => route.radios) == ages.routes
    for target in 1..=4 {
      ways = known.filter(radios => radios.last() == target and not radios.has(passed))
      found = cache.complete(route_of([passed, 0]), target)
      expect found.map(whole => Int(whole.hops())) == ways.map(way => Int(way.size)).min()
      if found is some(whole) {
        expect copy whole.radios[1..] == ages.newest(ways.filter(way => way.size == whole.hops()))
      }
    }
  }
}
