// Numbers lists in the order that they're first seen, and keeps one copy of each.
must not panic

import ./lists { Lists }

// `slots` is a hash table with linear probing, which is at most half full.
pub type Interner<T> { pub readonly lists: Lists<T> = Lists(), slots: List<Slot> = free_slots(64) }
  where slots.size >= 1
  claim @lists.is_ended()
  claim every slot in @slots { slot.is_below(@lists.size()) }

data Slot { hash: u32, number: u32 }

spec fn Slot.is_below(self, count: Int) -> Bool { @number == no_number or @number < count }

const no_number = u32.max_value()

// 2^64 divided by the golden ratio, which spreads nearby numbers far apart.
const multiplier: u64 = 0x9e37_79b9_7f4a_7c15

fn free_slots(count: Size) -> List<Slot> {
  claim result.size == count and every slot in result { slot.number == no_number }

  List.filled(count, Slot { hash: 0, number: no_number })
}

pub fn Interner.new<T>() -> Interner<T> {
  claim result.size() == 0 and result.lists.items.is_empty()

  Interner {}
}

pub inline fn Interner.size<T>(self) -> Int { @lists.size() }

pub inline fn Interner.at<T>(self, number: Int) -> [T] {
  require 0 <= number < @size()

  @lists.at(number)
}

// Returns the list's number, and adds it if it's new. `bits` is what to hash an item by.
pub inline fn Interner.number<T: Plain + Equal>(edit self, list: [T], bits: fn(T) -> u64) -> u32 {
  require @lists.items.size + list.size <= u32.max_value(), @size() < no_number
  claim result < @size() and @at(result) == list and @lists.extends(old @lists)
  claim @size() == max(old @size(), result + 1) and result <= old @size()
  claim @lists.items.size
    == old @lists.items.size + if result < old @size() { 0 } else { list.size }

  var mixed = u64(list.size)
  for item in list { mixed = (mixed.rotate_left(23) ^ bits(item)) *% multiplier }

  hash = u32((mixed *% multiplier) >> 32)

  var at = hash & (@slots.size - 1)
  while @slots[at].number != no_number {
    if @slots[at].hash == hash and @at(@slots[at].number) == list { return @slots[at].number }
    at = (at + 1) & (@slots.size - 1)
  }

  number = @lists.add(list)
  @slots[at] = Slot { hash, number }
  if @lists.size() * 2 > @slots.size { @slots = doubled(@slots, proof_only(@lists.size())) }
  number
}

fn doubled(slots: [Slot], count: ProofOnly<Int>) -> List<Slot> {
  require 1 <= slots.size <= 1 << 34
  proved require every slot in slots { slot.is_below(count) }
  claim result.size == slots.size * 2 and every slot in result { slot.is_below(count) }

  var larger = free_slots(slots.size * 2)
  for slot in slots {
    if slot.number == no_number { continue }
    var at = slot.hash & (larger.size - 1)
    while larger[at].number != no_number { at = (at + 1) & (larger.size - 1) }
    larger[at] = slot
  }

  larger
}

test "lists are numbered as a Map would, however poor the hash" (seed: u8, mask: u64) {
  var interner = Interner<u32>(), numbers = Map<List<u32>, Int>()
  for n in 0..300 {
    list = List.filled_by(n % 3, at => u32((n * seed + at) % 71))
    number = interner.number(list, item => item & mask)
    expect number == numbers.get_or_insert(list, numbers.size) and interner.at(number) == list
  }
}
