// The vocabulary of the report: what can happen to a packet or a discovery. The radios and the
// network both make notes, which are kept in the history and don't go over the air.
import ./messages { DiscoveryId, PacketId }
import ./route { Link, RadioId, Route }

pub type Note = packet(PacketId, Step) | discovery(DiscoveryId, Progress)

// Something that happened to a packet at one radio.
pub type Step =
  | waits(DiscoveryId)
  | sent(Route)
  | relayed
  | salvaged(Route)
  | told_of_break(Link)
  | resent(number: Size, allowed: Size)
  | delivered
  | no_route_found
  | no_substitute
  | lost_in_crash  // noted by the network, if the packet was on the air
  // Only the network notes these two.
  | hop_broke(addressee: RadioId, cause: Cause)
  | sender_is_down

// Why a hop broke, which its radio can't tell.
pub type Cause = out_of_range | down

pub type Progress = started(target: RadioId) | found(Route) | gave_up | cut_short
