// Long lists of offcuts are sent a page at a time.

pub const page_size = 12

// Pages count from 1. `skipped` is how many items are on the pages before this one.
pub data Page<T: Owned> { items: List<T>, number: Int, page_count: Int, skipped: Int, total: Int }

// Gives the nearest page if there's no such one, since offcuts go while people browse.
pub fn page_of<T: Owned + Copy>(all: [T], wanted: Int) -> Page<T> {
  // The pages are the whole list, in order, with nothing twice or left out.
  claim result.total == all.size and result.skipped == (result.number - 1) * page_size
  claim identical(result.items, all[result.skipped..min(result.number * page_size, all.size)])
  claim result.number <= result.page_count and result.page_count * page_size >= all.size
  claim if 1 <= wanted <= result.page_count { result.number == wanted }

  page_count = max(1, all.size.ceil_div(page_size))
  number = wanted.clamp(1, page_count)
  skipped = (number - 1) * page_size
  items = all[skipped..min(skipped + page_size, all.size)]
  Page { items, number, page_count, skipped, total: all.size }
}

pub fn Page.map<T: Owned, R: Owned>(self, convert: fn(T) -> R) -> Page<R> {
  Page {
    items: @items.map(convert),
    number: @number,
    page_count: @page_count,
    skipped: @skipped,
    total: @total,
  }
}
