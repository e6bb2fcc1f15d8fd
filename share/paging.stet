// Which part of a long list is shown.

// Pages are numbered from 1, and this one has the items at `start..end`.
pub data Page { number: Size, page_count: Size, start: Size, end: Size }

// A page before the first or past the last gives the nearest one. An empty list has one page.
pub fn Page.new(item_count: Size, page_size: Size, wanted: Int) -> Page {
  page_count = max(1, item_count.ceil_div(page_size))
  number = wanted.clamp(1, page_count)
  start = (number - 1) * page_size
  Page { number, page_count, start, end: min(start + page_size, item_count) }
}

expect Page(13, 12, each(-1, 0, 1)) == Page { number: 1, page_count: 2, start: 0, end: 12 }
expect Page(13, 12, each(2, 99)) == Page { number: 2, page_count: 2, start: 12, end: 13 }
expect Page(12, 12, 2) == Page { number: 1, page_count: 1, start: 0, end: 12 }
expect Page(0, 12, 1) == Page { number: 1, page_count: 1, start: 0, end: 0 }
