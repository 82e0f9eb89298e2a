// How a radio's links expire, if there's a lifetime. Their deadlines are kept in src/expiry.stet,
// and `Radio.learn` renews the ones that a message teaches.
part of radio

// One instant at a time, since the order decides which of two routes stays.
fn Radio.expire(edit self, now: Duration) {
  claim every way: List<RadioId> {
    @cache.knows(way) == ((old @cache).knows(way) and not (old @expiry).cuts(way, now))
  }

  claim every known in @cache.memories { (old @cache).is_source_of(known) }
  claim every link: Link { @cache.distrusts(link) == (old @cache).distrusts(link) }
  claim @expiry.lifetime == old @expiry.lifetime
    and (@expiry.lifetime is none or @expiry.now == now)
  claim every key: LinkKey {
    @expiry.deadline(key)
      == if (old @expiry).is_due(key, now) { none } else { (old @expiry).deadline(key) }
  }

  while @expiry.advance(now) is some(links) {
    invariant every key: LinkKey {
      @expiry.deadline(key) == (old @expiry).deadline(key)
        or (@expiry.deadline(key) is none and (old @expiry).is_due(key, now))
    }

    invariant every way: List<RadioId> {
      @cache.knows(way)
        == ((old @cache).knows(way) and every i in 1..way.size {
          key = Link { from: way[i - 1], to: way[i] }.key()
          @expiry.deadline(key) == (old @expiry).deadline(key)
        })
    }

    @cache.shorten(links)
  }
}

// ---- What `Radio.handle` claims ----

// A link's deadline is one lifetime after its last renewal, and stays until that comes.
spec fn times_links_from_their_renewal(before: Radio, event: Event, after: Radio) -> Bool {
  if after.expiry.lifetime is some(lifetime) and not wipes_memory(event) {
    every link: Link {
      after.expiry.deadline(link.key())
        == if after.renews(event, link) {
          after.expiry.now + lifetime
        } else if event is :clock(now) and before.expiry.is_due(link.key(), now) {
          none
        } else {
          before.expiry.deadline(link.key())
        }
    }
  }
}

// It times renewals by the last time that it was told.
spec fn keeps_the_time(before: Radio, event: Event, after: Radio) -> Bool {
  if after.expiry.lifetime is not none {
    after.expiry.now == if event is :clock(now) { now } else { before.expiry.now }
  }
}

// Once it's told the time, every link that it remembers has some time left.
spec fn remembers_no_expired_link(event: Event, after: Radio) -> Bool {
  if event is :clock(now) and after.expiry.lifetime is not none {
    every way: List<RadioId> {
      if after.cache.knows(way) { after.expiry.times(way) and not after.expiry.cuts(way, now) }
    }
  }
}

// Neither expiry nor a hop that works makes it do anything.
spec fn timing_links_is_silent(event: Event, out: Output) -> Bool {
  if event is :clock(_) | :hop_worked(_) { out == Output {} }
}

// ---- The terms of those claims ----

// The two things that start or restart a link's time. Of the ways that a message teaches, the radio
// goes on to know just those that cross no link that it still distrusts.
spec fn Radio.renews(self, event: Event, link: Link) -> Bool {
  (event is :hop_worked(crossed) and crossed.joins(link.from, link.to)) or any way: List<RadioId> {
    teaches(event, way, @id) and @cache.knows(way) and crosses(way, link)
  }
}
