test "a listing counts everything, and keeps what's in its window" (
  count: u8,
  offset: u8,
  limit: u8,
) {
  var listing = Listing<Int> {}
  for i in 0..Int(count) { listing.add(Window { offset, limit }, () => i) }
  all = List.filled_by(count, i => i)
  expect listing.total == count
  expect listing.items == all.filter(i => offset <= i < Int(offset) + limit)
}
