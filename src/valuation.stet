// What each kind of tile would cost a place, counting both its mismatch and its price.
import masks
import ./lot { Price, max_price }
import ./tiles { Shades, Tile, cell_mismatch, tiles_per_set }

// The auction ends with every place within 1 of its best choice. A trade that improved on that
// would pass tiles around a ring of at most 55 kinds, and so gain at most 55. Costs are mismatches
// times 56, so any real gain would be at least 56, and there is none.
pub const cost_scale = tiles_per_set + 1

// One lane for each kind, padded to whole vectors. A spare lane costs too much to be chosen.
pub const lanes = 64

type Cost = i32 where 0 <= it <= max_price
pub type Prices = [Price; lanes]

// The cost of each kind's ends on each grey. Its size doesn't depend on the number of places.
pub type Costs { of_high_end: List<[Cost; lanes]>, of_low_end: List<[Cost; lanes]> }
  where of_high_end.size == 256, of_low_end.size == 256

// A place's cheapest kind, the next cheapest, and how much less mismatch the first has. That's
// negative if the first is only cheaper for its price.
pub data Choice { kind: u8, rival: u8, saving: i32 }

pub fn Costs.new(kinds: [Tile]) -> Costs {
  require 2 <= kinds.size <= tiles_per_set

  var of_high_end = List<[Cost; lanes]>.filled(256, [max_price; lanes]), of_low_end = of_high_end
  for grey in 0..256 {
    for kind, tile in kinds {
      of_high_end[grey][kind] = i32(cost_scale * cell_mismatch(u8(grey), tile.high))
      of_low_end[grey][kind] = i32(cost_scale * cell_mismatch(u8(grey), tile.low))
    }
  }

  Costs { of_high_end, of_low_end }
}

// Of kinds that cost the same, the first is chosen. Each loop here becomes a few vector operations.
pub simd fn Costs.choose(self, shades: Shades, prices: Prices) -> Choice {
  high = @of_high_end[shades.bright]
  low = @of_low_end[shades.dark]
  var totals = [i32(0); lanes], best = i32.max_value(), next_best = i32.max_value()
  for lane in 0..lanes { totals[lane] = high[lane] + low[lane] + prices[lane] }
  for lane in 0..lanes { best = min(best, totals[lane]) }
  kind = masks.first_set_bit(masks.bitmask_x64(lane => totals[lane] == best))
  for lane in 0..lanes {
    next_best = min(next_best, if i32(lane) == i32(kind) { i32.max_value() } else { totals[lane] })
  }

  rival =
    masks.first_set_bit(masks.bitmask_x64(lane => totals[lane] == next_best) & ~(u64(1) << kind))
  saving = (high[rival] + low[rival] - high[kind] - low[kind]) / cost_scale
  Choice { kind: u8(kind), rival: u8(rival), saving }
}
