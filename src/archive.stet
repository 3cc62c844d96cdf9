// The counts or the scans that came before a bench's latest one. They're numbered from 1, and the
// oldest is discarded when there's no more room.

pub type Archive<T: Owned> {
  // Oldest first. Every command copies its bench, and each new item copies this list, so both the
  // list and its items are shared between copies.
  pub readonly items: Frozen<List<Frozen<T>>> = Frozen.of([]),
  pub readonly discarded: Size = 0,
}

pub fn Archive.new<T>() -> Archive<T> { Archive {} }

// Adds the item with the next number, and keeps at most `room` of them.
pub fn Archive.add(edit self, take item: T, room: Size) {
  var items = @items.value + [Frozen.of(item)]
  if items.size > room {
    items.remove(0)
    @discarded += 1
  }

  @items = Frozen.of(items)
}

pub fn Archive.get<T: Copy>(self, number: Int) -> T? {
  if number <= @discarded { return none }
  item = try @items.get(number - @discarded - 1)
  item.value
}

test "an archive finds its newest items by number, and nothing else" {
  var archive = Archive<Int>()
  for number in 1..=5 { archive.add(10 * number, room: 3) }
  expect [3, 4, 5].filter_map(number => archive.get(number)) == [30, 40, 50]
  expect archive.get(each(Int.min_value(), -1, 0, 2, 6, Int.max_value())) is none
}
