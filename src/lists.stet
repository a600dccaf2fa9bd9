// Many short lists, kept end to end in one array. Items are added to the last one only.
must not panic

pub type Lists<T> { pub readonly items: List<T> = [], starts: List<u32> = [0] }
  where starts.size >= 1
  claim every list in 0..@starts.size - 1 { @starts[list] <= @starts[list + 1] }
  claim every start in @starts { start <= @items.size }

pub fn Lists.new<T>() -> Lists<T> {
  claim result.size() == 0 and result.items.is_empty() and result.is_ended()

  Lists {}
}

// Room that's never used costs nothing, whereas growing copies what's there into new pages.
pub fn Lists.reserve<T>(edit self, lists: Int, items: Int) {
  @starts.reserve(lists)
  @items.reserve(items)
}

// Counts the lists that have been ended.
pub inline fn Lists.size<T>(self) -> Int { @starts.size - 1 }

// No item has been pushed since the last list was ended.
pub spec fn Lists.is_ended<T>(self) -> Bool { @starts[@starts.size - 1] == @items.size }

// This has all of the other's lists, by the same numbers.
pub spec fn Lists.extends<T>(self, other: Lists<T>) -> Bool {
  @size() >= other.size() and every list in 0..other.size() { identical(@at(list), other.at(list)) }
}

pub inline fn Lists.at<T>(self, list: Int) -> [T] {
  require 0 <= list < @size()

  @items[@starts[list]..@starts[list + 1]]
}

pub inline fn Lists.get<T>(self, list: u32) -> [T]? {
  from self

  @items.slice(try @starts.get(list), try @starts.get(Int(list) + 1))
}

// Returns where in `items` a list begins.
pub inline fn Lists.start_of<T>(self, list: Int) -> Int {
  require 0 <= list <= @size()

  @starts[list]
}

pub inline fn Lists.push<T>(edit self, take item: T) { @items.push(item) }

// Makes a list of the items that were pushed since the last one, and returns its number.
pub inline fn Lists.end_list<T>(edit self) -> ignorable u32 {
  require @items.size <= u32.max_value(), @size() <= u32.max_value()

  @starts.push(u32(@items.size))
  u32(@starts.size - 2)
}

pub inline fn Lists.add<T: Copy>(edit self, list: [T]) -> ignorable u32 {
  from list
  require @items.size + list.size <= u32.max_value(), @size() <= u32.max_value()
  claim result == old @size() and @size() == result + 1 and @extends(old self)
  claim @items.size == old @items.size + list.size and @is_ended()
  claim if old @is_ended() { identical(@at(result), list) }

  @items.extend(list)
  @end_list()
}

test "lists come back as they were added" (added: List<List<u8>>) {
  var lists = Lists<u8>()
  for number, list in added { expect lists.add(list) == number }
  expect List.filled_by(lists.size(), number => lists.at(number).list()) == added
}
