// Text keys that always leave room between neighbors.
//
// A key is like the digits of a fraction in base 26, from a for 0 to z for 25, and keys sort by
// their bytes. No key ends in a, since nothing would fit between "b" and "ba".

pub type Key { pub readonly letters: List<u8> }
  claim is_key(@letters)

// A new counter starts here. At the edge of its range, it would end in a run that starts another
// counter, and each drop of a zigzag would add several letters.
const middle: u8 = 'n'

pub spec fn is_letters(bytes: [u8]) -> Bool {
  every byte in bytes { 'a' <= byte <= 'z' }
}

pub spec fn is_key(bytes: [u8]) -> Bool {
  bytes.size > 0 and is_letters(bytes) and bytes[bytes.size - 1] != 'a'
}

pub Key is Shown {
  fn text(self) -> Text { @letters.utf8() else panic("a key is ASCII") }
}

pub Key is FromText {
  misfit = "must be letters from a to z, and not end in a"

  fn read(text: Str) -> Key? {
    claim (result is not none) == is_key(text.bytes)
    claim if result is some(key) { key.letters == text.bytes }

    last = try text.bytes.last()
    if last == 'a' or not text.bytes.all(byte => byte is 'a'..='z') { return none }
    Key { letters: copy text.bytes }
  }
}

pub fn in_order(previous: read Key?, next: read Key?) -> Bool {
  if previous is some(low) and next is some(high) { low.letters < high.letters } else { true }
}

// A key for a note that's dropped between two others. At an end, a neighbor is none.
pub fn between(previous: read Key?, next: read Key?) -> Key {
  require in_order(previous, next)

  // There's always room.
  claim if previous is some(low) { low.letters < result.letters }
  claim if next is some(high) { result.letters < high.letters }
  claim terminates
  claim never panics

  letters = match (previous, next) {
    (some(low), some(high)) => inside(low.letters, high.letters)
    (some(low), none) => above(low.letters)
    (none, some(high)) => below(high.letters)
    (none, none) => above([])
  }

  Key { letters }
}

fn inside(low: [u8], high: [u8]) -> List<u8> {
  proved require is_key(low), is_key(high), low < high
  claim is_key(result) and low < result < high

  var at = 0
  while at < low.size and low[at] == high[at] {
    // `high` can't run out first, or it would be a prefix of `low` and sort before it.
    invariant at <= low.size and at < high.size and low[..at] == high[..at]

    proof less_past(low, high, at + 1)
    at += 1
  }

  proof less_past(low, high, at)

  if at == low.size {
    letters = joined(low, below(high[at..]))
    proof less_past(letters, high, at)
    return letters
  }

  if high[at] - low[at] > 1 { return joined(low[..at], [halfway(low[at], high[at])]) }
  if high.size > at + 1 {
    proof less_past(high[..at + 1], high, at + 1)
    return copy high[..at + 1]
  }

  joined(low[..at + 1], above(low[at + 1..]))
}

// Halving alone would add a letter for every few notes that are appended. So once a key begins
// with n z's, the n + 1 letters after them are a counter, and a run of appends makes keys grow only
// with the logarithm of its length.
fn above(low: [u8]) -> List<u8> {
  proved require is_letters(low)
  claim is_key(result) and low < result

  run = leading(low, 'z')
  if run == low.size { return joined(low, [middle]) }
  if run == 0 { return [halfway(low[0], 'z' + 1)] }

  var counter = padded(low, 2 * run + 1, 'a')
  at = counter.find_last_where(letter => letter != 'z') else panic("the run of z's has ended")
  counter[at] += 1
  counter.truncate(at + 1)
  proof less_past(low, counter, min(at, low.size))
  counter
}

// The mirror of `above`, which counts down after a run of a's.
fn below(high: [u8]) -> List<u8> {
  proved require is_key(high)
  claim is_key(result) and result < high

  if high[0] > 'b' { return [halfway('a', high[0])] }

  run = leading(high, 'a')
  if high.size == run + 1 and high[run] == 'b' { return joined(high[..run], ['a', middle]) }

  width = 2 * run + 1
  at = high.first_items(width).find_last_where(letter => letter != 'a')
    else panic("the run of a's has ended")
  var counter = padded(high[..at + 1], width, 'z')
  counter[at] -= 1
  if counter[width - 1] == 'a' { counter.push('z') }
  counter
}

fn halfway(low: u8, high: u8) -> u8 { low + (high - low) / 2 }

// How many times `letter` is repeated at the start.
fn leading(letters: [u8], letter: u8) -> Size {
  letters.find_where(other => other != letter) else letters.size
}

// The letters, cut or filled to exactly this width.
fn padded(letters: [u8], width: Size, fill: u8) -> List<u8> {
  List.filled_by(width, at => letters.get(at) else fill)
}

fn joined(start: [u8], end: [u8]) -> List<u8> { concat([start, end]) }

// Keys for a whole list. They all have the same size, and equal gaps. They use only the 25 letters
// from b to z, so none ends in a.
pub fn spread(count: Size) -> List<Key> {
  claim result.size == count
  claim every j in 0..count {
    every i in 0..j { result[i].letters < result[j].letters }
  }

  if count == 0 { return [] }
  var width = 1, capacity = 25
  while capacity < count {
    invariant width >= 1 and capacity == 25.power(width)

    width += 1
    capacity *= 25
  }

  stride = capacity / count
  var keys = List<Key>()
  for at in 0..count {
    invariant if at > 0 {
      keys[at - 1].letters == digits((at - 1) * stride + stride / 2, width)
    }

    if at > 0 {
      proof numerals_rise((at - 1) * stride + stride / 2, at * stride + stride / 2, width)
    }

    keys.push(Key { letters: numeral(at * stride + stride / 2, width) })
  }

  keys
}

// A stored key doesn't sort after one above it.
pub data OutOfOrder {}

pub spec fn rises(stored: [Key?]) -> Bool {
  every j in 0..stored.size {
    every i in 0..j {
      if stored[i] is some(above) and stored[j] is some(below) { above.letters < below.letters }
    }
  }
}

// Whether each missing key is what `between` gives for the key above it and the next stored one.
spec fn fills_gaps(keys: [Key], stored: [Key?]) -> Bool {
  every at, key in keys {
    if at < stored.size and stored[at] is none {
      in_order(keys.get(at - 1), next_stored(stored, at))
        and key == between(keys.get(at - 1), next_stored(stored, at))
    }
  }
}

proof fn next_stored_skips_gap(stored: [Key?], from: Int, to: Int) {
  require 0 <= from <= to <= stored.size, every at in from..to { stored[at] is none }
  claim next_stored(stored, from) == next_stored(stored, to)
  decreases to - from

  if from < to { next_stored_skips_gap(stored, from + 1, to) }
}

// The first stored key at this place or below it.
spec fn next_stored(stored: [Key?], from: Int) -> Key? {
  decreases stored.size - from

  if not (0 <= from < stored.size) { return none }
  stored[from] else next_stored(stored, from + 1)
}

// Keys for a whole list. `stored` has each note's key, or none, from the top down, and the missing
// ones are made in that order.
pub fn filled(stored: [Key?]) -> List<Key> {
  claim succeeds == rises(stored)
  claim if succeeds { result.size == stored.size }
  claim if succeeds {
    every at, key in stored { key is none or key == result[at] }
  }

  // Whatever was stored, the keys sort in the list's order, with no ties.
  claim if succeeds {
    every j in 0..result.size {
      every i in 0..j { result[i].letters < result[j].letters }
    }
  }

  claim if stored.all(key => key is none) {
    succeeds and result == spread(stored.size)
  } else if succeeds {
    fills_gaps(result, stored)
  }

  if stored.all(key => key is none) { return spread(stored.size) }

  var keys = List<Key>()
  for at in 0..stored.size {
    invariant keys.size <= at and (keys.is_empty() or stored[keys.size - 1] is not none)
    invariant every i in keys.size..at { stored[i] is none }
    invariant every i, made in keys { stored[i] is none or stored[i] == made }
    invariant every j in 0..keys.size {
      every i in 0..j { keys[i].letters < keys[j].letters }
    }

    invariant fills_gaps(keys, stored)

    key = stored[at] else continue
    if not in_order(keys.last(), key) { fail OutOfOrder {} }
    while keys.size < at { keys.push(between(keys.last(), key)) }

    keys.push(key)
  }

  while keys.size < stored.size {
    proof next_stored_skips_gap(stored, keys.size, stored.size)
    keys.push(between(keys.last(), none))
  }

  keys
}

// Writes a number in base 25, from b for 0 to z for 24.
fn numeral(number: Int, width: Int) -> List<u8> {
  require number >= 0, width >= 0
  claim result.size == width and result == digits(number, width)
  claim every letter in result { 'b' <= letter <= 'z' }

  if width == 0 { return [] }
  numeral(number / 25, width - 1) + ['b' + u8(number % 25)]
}

spec fn digits(number: Int, width: Int) -> [u8] {
  claim result.size == max(width, 0)

  if width <= 0 { return [] }
  digits(number / 25, width - 1) + ['b' + u8(number.floor_mod(25))]
}

proof fn numerals_rise(low: Int, high: Int, width: Int) {
  require width >= 0, 0 <= low < high < 25.power(width)
  claim digits(low, width) < digits(high, width)
  decreases width

  if low / 25 < high / 25 { numerals_rise(low / 25, high / 25, width - 1) }
}
