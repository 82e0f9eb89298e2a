// The two ways in which a radio loses its memory: the user tells it to forget, or it crashes.
part of radio

// Unlike a crash, this keeps `seen`, or the radio could forward a request a second time.
fn Radio.forget(edit self) {
  @cache = Cache()
  @expiry = Expiry(@expiry.lifetime, @expiry.now)
  @unannounced.clear()
}

fn Radio.crash(edit self, edit out: Output) {
  claim @cache.memories.is_empty()
    and @seen.is_empty()
    and @searches.is_empty()
    and @unannounced.is_empty()
  claim every packet: PacketId {
    every target: RadioId {
      if (old self).holds(packet, target) { out.notes.has(:packet(packet, :lost_in_crash)) }
    }
  }

  claim every packet: PacketId {
    out.notes.has(:packet(packet, :delivered)) == (old out).notes.has(:packet(packet, :delivered))
  }

  for _, search in @searches {
    invariant every packet: PacketId {
      every target: RadioId {
        if @holds(packet, target) and not _rest.has(target) {
          out.notes.has(:packet(packet, :lost_in_crash))
        }
      }
    }

    out.notes.push(:discovery(search.request.discovery, :cut_short))
    out.note_all(search.packets(), :lost_in_crash)
  }

  self = Radio {
    id: @id,
    widest_radius: @widest_radius,
    max_resends: @max_resends,
    expiry: Expiry(@expiry.lifetime, @expiry.now),
    discoveries_started: @discoveries_started,
  }
}

// ---- What `Radio.handle` claims ----

// When it's told to forget, it's left with no route, distrust, deadline or saved warning.
spec fn forgetting_wipes_memory(event: Event, after: Radio) -> Bool {
  if event is :forget {
    after.cache.memories.is_empty()
      and (every link: Link {
        not after.cache.distrusts(link) and after.expiry.deadline(link.key()) is none
      })
      and after.unannounced.is_empty()
  }
}

// That changes nothing else, such as its searches and resends, and it transmits and notes nothing.
spec fn forgetting_changes_nothing_else(
  before: Radio,
  event: Event,
  after: Radio,
  out: Output,
) -> Bool {
  if event is :forget {
    out == Output {} and identical(after, Radio {
      ..before,
      cache: after.cache,
      expiry: after.expiry,
      unannounced: after.unannounced,
    })
  }
}

// A crash erases its routes, seen requests, searches and saved warnings, and it transmits nothing
// as it goes down.
spec fn crash_wipes_memory_and_searches(event: Event, after: Radio, out: Output) -> Bool {
  if event is :crashed {
    after.cache.memories.is_empty()
      and after.seen.is_empty()
      and after.searches.is_empty()
      and after.unannounced.is_empty()
      and out.requests.is_empty()
      and out.envelopes.is_empty()
  }
}

// ---- The terms of those claims ----

spec fn wipes_memory(event: Event) -> Bool { event is :forget | :crashed }
