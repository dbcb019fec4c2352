// Numbers the different shades that the places have.
import ./tiles { Shades }

// What a place is known by in the auction: its number, and below that a tag, which is the index of
// its shades. So tickets are in the places' order, and most bids need no table of places, which is
// too large for the cache. The highest tag is a spare, for every index that doesn't fit.
pub type Ticket = u32

pub type TagBits = Int where 0 <= it <= 16

pub type Palette {
  pub readonly shades: List<Shades>,
  pub readonly tag_bits: TagBits,
  index_by_place: List<u16>,
}
  // Every place's number fits above the tag, and no place has the spare index.
  claim @index_by_place.size <= 1 << (32 - @tag_bits)
  claim every index in @index_by_place { index < @shades.size and index != (1 << @tag_bits) - 1 }

// The index of the shades that a ticket stands for.
pub spec fn Palette.index_for(self, ticket: Ticket) -> Int {
  tag = ticket & @tag_mask()
  if tag < @tag_mask() { tag } else { @index_by_place.get(ticket >> @tag_bits) else -1 }
}

pub spec fn Palette.place_count(self) -> Int { @index_by_place.size }

pub spec fn Palette.is_of(self, places: [Shades]) -> Bool {
  @index_by_place.size == places.size
    and every place, index in @index_by_place { @shades.get(index) == places[place] }
}

spec fn slot_of(shades: Shades) -> Int { 256 * (shades.bright - shades.dark) + shades.dark }

// The shades that come first get the tags. Places are shuffled, so those tend to be the commonest.
pub fn Palette.of(places: [Shades], most_tag_bits: TagBits) -> Palette {
  require 0 < places.size <= u32.max_value()
  claim result.is_of(places)

  tag_bits = min(32 - (places.size - 1).bit_width(), most_tag_bits)
  var shades = List<Shades>(), index_by_place = List.filled(places.size, u16(0))

  // Each slot has the index of its shades plus one, so that 0 can mean that they haven't come up.
  var slots = List.filled(1 << 16, u16(0))
  for at, place in places {
    invariant every slot, index_plus_one in slots {
      index_plus_one == 0
        or (index_plus_one <= shades.size
          and index_plus_one != 1 << tag_bits
          and slot_of(shades[index_plus_one - 1]) == slot)
    }

    edit index_plus_one = slots[256 * Int(place.bright - place.dark) + place.dark]
    if index_plus_one == 0 {
      if shades.size == (1 << tag_bits) - 1 { shades.push(place) }  // No place has the spare index.
      shades.push(place)
      index_plus_one = u16(shades.size)
    }

    index_by_place[at] = index_plus_one - 1
  }

  Palette { shades, tag_bits, index_by_place }
}

pub fn Palette.tag_mask(self) -> u32 { (u32(1) << @tag_bits) - 1 }

pub simd fn Palette.tickets(self) -> List<Ticket> {
  claim result.size == @place_count()
  claim every place, ticket in result {
    ticket >> @tag_bits == place and @index_for(ticket) == @index_by_place[place]
  }

  (bits, spare) = (@tag_bits, @tag_mask())
  var tickets = List.filled(@index_by_place.size, u32(0))
  for place, index in @index_by_place {
    tickets[place] = pack_ticket(u32(place), min(u32(index), spare), bits)
  }

  tickets
}

inline fn pack_ticket(place: u32, tag: u32, bits: TagBits) -> Ticket {
  proved require place < 1 << (32 - bits), tag < 1 << bits
  claim result >> bits == place and result & ((u32(1) << bits) - 1) == tag

  (place << bits) | tag
}

// A tie between two tickets is broken as it would be between their places.
pub proof fn tickets_are_in_order(a: Ticket, b: Ticket, bits: TagBits) {
  claim if a >> bits < b >> bits { a < b }
}

pub fn Palette.index_of(self, ticket: Ticket) -> Size {
  claim result == @index_for(ticket) and result != @tag_mask()

  tag = ticket & @tag_mask()
  if tag < @tag_mask() { tag } else { @index_by_place[ticket >> @tag_bits] }
}
