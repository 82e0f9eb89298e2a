import ./route { RadioId, Route }

pub fn route_of(radios: [RadioId]) -> Route {
  var built = Route.at(radios[0])
  for radio in radios[1..] {
    built = built.extended(radio) else panic("a radio is named twice")
  }

  built
}
