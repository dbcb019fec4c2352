// Numbers the different shades that the places have.
import ./tiles { Shades }

// What a place is known by in the auction: its number, and below that a tag, which is the index of
// its shades. So tickets are in the places' order, and most bids need no table of places, which is
// too large for the cache. The highest tag is a spare, for every index that doesn't fit.
pub type Ticket = u32

pub type TagBits = Int where 0 <= it <= 16

pub type Palette {
  pub readonly shades: List<Shades>,
  pub readonly tag_bits: TagBits,
  index_by_place: List<u16>,
}

// The shades that come first get the tags. Places are shuffled, so those tend to be the commonest.
pub fn Palette.of(places: [Shades], most_tag_bits: TagBits) -> Palette {
  require 0 < places.size <= u32.max_value()

  tag_bits = min(32 - (places.size - 1).bit_width(), most_tag_bits)
  var shades = List<Shades>(), counts_up_to = List.filled(1 << 16, u16(0))
  index_by_place = places.map(place => {
    edit count = counts_up_to[256 * Int(place.bright - place.dark) + place.dark]
    if count == 0 {
      if shades.size == (1 << tag_bits) - 1 { shades.push(place) }  // No place has the spare index.
      shades.push(place)
      count = u16(shades.size)
    }

    count - 1
  })

  Palette { shades, tag_bits, index_by_place }
}

pub fn Palette.tag_mask(self) -> u32 { (u32(1) << @tag_bits) - 1 }

pub simd fn Palette.tickets(self) -> List<Ticket> {
  (bits, spare) = (@tag_bits, @tag_mask())
  var tickets = List.filled(@index_by_place.size, u32(0))
  for place, index in @index_by_place {
    tickets[place] = (u32(place) << bits) | min(u32(index), spare)
  }

  tickets
}

pub fn Palette.index_of(self, ticket: Ticket) -> Size {
  tag = ticket & @tag_mask()
  if tag < @tag_mask() { tag } else { @index_by_place[ticket >> @tag_bits] }
}
