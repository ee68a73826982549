import ./script as scripts

const a = 1
const b = 2
const c = 3

test "the latest rival that has a retry left is chosen" {
  script = scripts.parse("begin a\nbegin b\nbegin c")
  var setbacks = Setbacks.new(2), chosen = List<Id>()
  while setbacks.choose(script, [b, c, a]) is some(tx) {
    setbacks.add(tx, [b, c, a])
    chosen.push(tx)
  }

  expect chosen == [c, c, b, b, a, a]
  expect Setbacks.new(0).choose(script, [a, b]) is none
}

test "one that's set back waits for every other rival, even one that's then set back too" {
  var setbacks = Setbacks.new(1)
  setbacks.add(c, [a, b, c])
  setbacks.add(b, [a, b])
  expect setbacks.note_end(a) == [b] and not setbacks.can_start_again(c)
  expect setbacks.end_wait(b) and not setbacks.can_start_again(b)
  expect setbacks.note_end(b) == [c] and setbacks.can_start_again(c)
}

test "those who are forgotten wait for nobody, and keep their counts" {
  var setbacks = Setbacks.new(1)
  setbacks.add(b, [a, b])
  for tx in [a, b] { setbacks.forget(tx) }
  expect setbacks.note_end(a).is_empty() and not setbacks.end_wait(b) and setbacks.count(b) == 1
}
