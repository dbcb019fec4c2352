// A lot's held bids, in a list of tickets for each amount. It's a hash table with linear probing.
import ./palette { Ticket }

// Every bid is above a price, and so above 0.
const unused = 0

data Level { amount: u32 = unused, tickets: List<Ticket> = [] }

pub type Levels {
  // A removed level keeps its slot until the table is rebuilt.
  slots: List<Level>,
  used: Size,
  amounts: Heap<u32>,
}
  // The size is a power of two, and some slot is unused, so every search comes to an end.
  claim @slots.size >= 16 and @slots.size & (@slots.size - 1) == 0
  claim @slots.count(level => level.amount != unused) <= @used < @slots.size

fn is_less(a: u32, b: u32) -> Bool { a < b }

pub spec fn Levels.is_under(self, top: Int) -> Bool {
  every amount in @amounts.items() { amount <= top }
}

pub fn Levels.new() -> Levels {
  Levels { slots: List.filled(16, Level {}), used: 0, amounts: Heap() }
}

fn Levels.home(self, amount: u32) -> Size {
  Int((u64(amount *% 0x9e37_79b9) * u64(@slots.size)) >> 32)
}

fn Levels.after(self, slot: Size) -> Size {
  claim if slot < @slots.size {
    result == if slot + 1 == @slots.size { 0 } else { slot + 1 }
  }

  (slot + 1) & (@slots.size - 1)
}

// How far a search from this slot could have to go.
spec fn Levels.steps_left(self, slot: Int) -> Int {
  gap = @slots.find_where(level => level.amount == unused) else 0
  if slot <= gap { gap - slot } else { gap + @slots.size - slot }
}

fn Levels.slot_for(self, amount: u32) -> Size {
  claim terminates

  var slot = @home(amount)
  while @slots[slot].amount != amount and @slots[slot].amount != unused {
    decreases @steps_left(slot)

    slot = @after(slot)
  }

  slot
}

// Returns the tickets at an amount, which has to be above any that was removed. The caller has to
// add one if there are none.
pub inline fn Levels.at(edit self, amount: u32) -> edit List<Ticket> {
  slot = @find_or_add(amount)
  @slots[slot].tickets
}

inline fn Levels.find_or_add(edit self, amount: u32) -> Size {
  claim terminates
  claim every top: Int {
    if (old self).is_under(top) and amount <= top { @is_under(top) }
  }

  var slot = @home(amount)
  while @slots[slot].amount != amount {
    decreases @steps_left(slot)

    if @slots[slot].amount == unused { return @add(amount) }
    slot = @after(slot)
  }

  slot
}

fn Levels.add(edit self, amount: u32) -> Size {
  if 2 * @used >= @slots.size { @rebuild() }
  slot = @slot_for(amount)
  @slots[slot].amount = amount
  @used += 1
  @amounts.push(amount, is_less)
  slot
}

fn Levels.rebuild(edit self) {
  claim 2 * @used < @slots.size and identical(@amounts, old @amounts)

  @used = @slots.count(level => not level.tickets.is_empty())
  size = max(@slots.size, 1 << (3 * @used).bit_width())
  for at, level in take replace(edit @slots, List.filled(size, Level {})) {
    invariant @slots.count(filled => filled.amount != unused)
      <= (old @slots)[..at].count(kept => not kept.tickets.is_empty())

    if level.tickets.is_empty() { continue }
    slot = @slot_for(level.amount)
    @slots[slot] = level
  }
}

pub fn Levels.remove_lowest(edit self) -> (u32, List<Ticket>) {
  claim every top: Int {
    if (old self).is_under(top) { @is_under(top) and result.0 <= top }
  }

  amount = @amounts.pop(is_less) else panic("no bid is held")
  slot = @slot_for(amount)
  (amount, @slots[slot].tickets.take())
}

pub fn Levels.each_ticket(self, visit: fn(Ticket)) {
  for level in @slots {
    for ticket in level.tickets { visit(ticket) }
  }
}

pub fn Levels.clear(edit self) {
  for edit level in @slots { level = Level {} }
  @used = 0
  @amounts.clear()
}
