// Many short lists of numbers in one allocation. A list can shrink, but it can't grow.

pub type Lists { spans: List<Span> = [], items: List<u32> = [], finished: Size = 0 }

data Span { start: Size, size: Size }

pub fn Lists.new() -> Lists { Lists {} }

pub inline fn Lists.count(self) -> Size { @spans.size }

pub inline fn Lists.size_of(self, list: Int) -> Size { @spans[list].size }

pub fn Lists.total_size(self) -> Int { @spans.sum(span => span.size) }

pub inline fn Lists.of(self, list: Int) -> edit [u32] {
  span = @spans[list]
  @items[span.start..span.start + span.size]
}

inline fn Lists.truncate(edit self, list: Int, size: Size) {
  require size <= @size_of(list)

  @spans[list].size = size
}

// Adds an item to the next list, which `finish` then ends.
pub inline fn Lists.add(edit self, item: u32) { @items.push(item) }

pub inline fn Lists.finish(edit self) {
  @spans.push(Span { start: @finished, size: @items.size - @finished })
  @finished = @items.size
}

// Every item is stored, and only some are kept, because a branch would be hard to predict.
pub inline fn Lists.retain(edit self, list: Int, is_kept: fn(u32) -> Bool) {
  edit items = @of(list)
  var kept: Size = 0
  for at in 0..items.size {
    item = items[at]
    items[kept] = item
    kept += Int(is_kept(item))
  }

  @truncate(list, kept)
}

// Removes whole lists, so the later ones get lower numbers.
pub inline fn Lists.retain_lists(edit self, is_kept: fn(Int) -> Bool) {
  var kept: Size = 0
  for list in 0..@count() {
    @spans[kept] = @spans[list]
    kept += Int(is_kept(list))
  }

  @spans.truncate(kept)
}

// Moves the items that pass the test out of a list, and makes them the next list.
pub inline fn Lists.split(edit self, list: Int, is_moved: fn(u32) -> Bool) {
  (span, end) = (@spans[list], @items.size)
  @items.grow_by(span.size, 0)
  var kept: Size = 0, moved: Size = 0
  for at in span.start..span.start + span.size {
    item = @items[at]
    (@items[span.start + kept], @items[end + moved]) = (item, item)
    goes = Int(is_moved(item))
    (kept, moved) = (kept + 1 - goes, moved + goes)
  }

  @truncate(list, kept)
  @items.truncate(end + moved)
  @finish()
}

// Gives back the room that the lists no longer use.
pub fn Lists.shrink_to_fit(edit self) {
  @finished = 0
  for edit span in @spans {
    @items.copy_items(span.start, @finished, span.size)
    span.start = @finished
    @finished += span.size
  }

  @items.truncate(@finished)
  @items.shrink_to_fit()
  @spans.shrink_to_fit()
}

// For each number below `limit`, the lists that have it, in ascending order.
pub fn Lists.inverted(self, limit: Size) -> Lists {
  var spans = List.filled(limit, Span { start: 0, size: 0 }), total: Size = 0
  for list in 0..@count() {
    for item in @of(list) { spans[item].size += 1 }
  }

  for edit span in spans {
    span.start = total
    total += replace(edit span.size, 0)
  }

  var items = List.filled(total, u32(0))
  for list in 0..@count() {
    for item in @of(list) {
      edit span = spans[item]
      items[span.start + span.size] = u32(list)
      span.size += 1
    }
  }

  Lists { spans, items, finished: total }
}

pub fn Lists.nested(self) -> List<List<Size>> {
  List.filled_by(@count(), list => @of(list).map(item => Size(item)))
}
