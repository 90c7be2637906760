// A stretch of a list that may be too long to send whole, along with how long all of it is.
import json { Json }

pub data Window { offset: Size, limit: Size }

pub data Listing<T> { total: Size = 0, items: List<T> = [] }
pub Listing<T: Json> is Json

// Counts one more item, and only makes it if it's inside the window.
pub fn Listing.add<T>(edit self, window: Window, make: fn() -> T) {
  if 0 <= @total - window.offset < window.limit { @items.push(make()) }
  @total += 1
}
