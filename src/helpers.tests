import ./route { RadioId, Route }

pub fn route_of(radios: [RadioId]) -> Route {
  var built = Route.at(radios[0])
  for radio in radios[1..] {
    built = built.extended(radio) else panic("a radio is named twice")
  }

  built
}

// The radios to which some chain of neighbors leads.
pub fn reachable_from(
  start: Int,
  radio_count: Size,
  are_neighbors: fn(Int, Int) -> Bool,
) -> List<Int> {
  var reached: List<Int> = [start]
  for _ in 0..radio_count {
    for id in 0..radio_count {
      if reached.any(near => are_neighbors(near, id)) { reached.push_unique(id) }
    }
  }

  reached
}

// A plain model of the ages of a radio's routes. The oldest comes first.
pub data Ages { routes: List<List<RadioId>> = [] }

// A route that's known already stays as old as it is.
pub fn Ages.learn(edit self, route: [RadioId]) {
  if @routes.any(known => known.starts_with(route)) { return }
  @routes.retain(known => not route.starts_with(known))
  @routes.push(copy route)
}

// Cuts every route at once, before its first hop that's lost. What's left keeps its place, unless
// it's the same as a newer route, or the beginning of a longer one.
pub fn Ages.cut(edit self, is_lost: fn(RadioId, RadioId) -> Bool) {
  var stumps = @routes.take()
  for edit stump in stumps {
    for i in reverse 1..stump.size {
      if is_lost(stump[i - 1], stump[i]) { stump.truncate(i) }
    }
  }

  for age, stump in stumps {
    is_spare = stumps[age + 1..].has(stump)
      or stumps.any(other => other.size > stump.size and other.starts_with(stump))
    if stump.size > 1 and not is_spare { @routes.push(stump) }
  }
}

// A way is as new as the newest route that it begins.
pub fn Ages.newest(self, ways: [List<RadioId>]) -> List<RadioId>? {
  copy ways.max_by(
    way => @routes.find_last_where(route => route.starts_with(way))
      else panic("a way begins a route")
  )
}
