// A stretch of a list that may be too long to send whole, along with how long all of it is.
import json { Json }

pub data Window { offset: Size, limit: Size }

pub data Listing<T> { total: Size = 0, items: List<T> = [] }
pub Listing<T: Json> is Json

// True if it has as many items as the window has room for.
pub spec fn Listing.fills<T>(self, window: Window) -> Bool {
  @items.size == min(max(@total - window.offset, 0), window.limit)
}

pub spec fn Listing.is_whole<T>(self) -> Bool { @items.size == @total }

pub spec fn Listing.extends<T: Equal>(self, earlier: Listing<T>) -> Bool {
  earlier.items.is_prefix_of(@items) and if @is_whole() { earlier.is_whole() }
}

// Counts one more item, and only makes it if it's inside the window.
pub fn Listing.add<T>(edit self, window: Window, make: fn() -> T) {
  if 0 <= @total - window.offset < window.limit { @items.push(make()) }
  @total += 1
}
