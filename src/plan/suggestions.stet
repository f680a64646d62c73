// Turns placements into swaps that the desk can make.
import /src/desk/swaps { Leg }
import ./matching { Placement }

// Legs that hand a room from one party to another go in the same swap, so that the desk can make
// any swap without the others. The swap with the most urgent party comes first.
pub fn swaps_for(placements: [Placement]) -> List<List<Leg>> {
  legs = placements.filter_map(placement => {
    Placement { id, arrival, rooms } = placement
    if rooms == arrival.rooms { none } else { Leg { arrival: id, from: arrival.rooms, to: rooms } }
  })

  var legs_by_room = Map<Text, List<Size>>()
  for at, leg in legs {
    for number in leg.from + leg.to { legs_by_room.get_or_insert(number, []).push(at) }
  }

  var swaps = List<List<Leg>>(), seen = Set<Size>()
  for first in 0..legs.size {
    var group = List<Size>(), pending: List<Size> = [first]
    while pending.pop() is some(at) {
      if not seen.add(at) { continue }
      group.push(at)
      for number in legs[at].from + legs[at].to {
        pending.extend(legs_by_room.get(number) else panic("each room was added above"))
      }
    }

    if not group.is_empty() { swaps.push(group.sorted().map(at => legs[at])) }
  }

  swaps
}
