// Keeps the last value that was made, for a loop whose rows come in the order of their keys. Such a
// loop never needs an earlier value again, so each is made once, and just one is in memory.

// `last` has the key and its value, once there is one. Unlike an optional, a list can lend out the
// item that it was just given.
pub type Recent<T: Owned> { pub readonly last: List<(Text, T)> = [] }

pub fn Recent.new<T: Owned>() -> Recent<T> { Recent {} }

// The key's value, which is made afresh unless the last call had the same key.
pub inline fn Recent.get(edit self, key: Str, make: fn() -> T) -> edit T {
  if @last.is_empty() or @last[0].0 != key {
    @last.clear()
    @last.push((key, make()))
  }

  @last[0].1
}

test "a value is made again only when the key changes" {
  var recent = Recent.new<Int>(), made = 0
  values = ["", "", "a", "a", "b", "a"].map(key => {
    recent.get(key, () => {
      made += 1
      made
    })
  })

  expect values == [1, 1, 2, 2, 3, 4]
}
