import random

fn key(text: Str) -> Key { Key.read(text) else panic("that's a key") }

// An empty text stands for no neighbor.
fn text_between(previous: Str, next: Str) -> Text {
  "{between(Key.read(previous), Key.read(next))}"
}

test "only letters that don't end in a are a key" {
  expect "{key("anz")}" == "anz"
  expect Key.read(each("", "a", "na", "N", "n1", "é", " n")) is none
}

test "a key goes halfway while there's room" {
  expect text_between("", "") == "n"
  expect text_between("n", "") == "t"
  expect text_between("", "n") == "g"
  expect text_between("bc", "bg") == "be"
}

test "adjacent keys get a longer one" {
  expect text_between("b", "c") == "bn"
  expect text_between("b", "bb") == "ban"
  expect text_between("", "b") == "an"
  expect text_between("z", "") == "zn"
  expect text_between("zn", "") == "znb"
  expect text_between("", "an") == "amz"
}

expect text_between("bzz", "cb") == "c"

// The letters at the ends of the alphabet are the ones that carry and borrow.
fn short_keys() -> List<Key> {
  var texts: List<Text> = [""]
  for _ in 0..4 {
    texts = [""] + texts.flat_map(text => ["a", "b", "c", "y", "z"].map(letter => "{text}{letter}"))
  }

  texts.sorted().filter_map(text => Key.read(text))
}

test "there's room between any two short keys, and beyond them" {
  all = short_keys()
  for at, low in all {
    expect text_between("", "{low}") < "{low}" < text_between("{low}", "")
    for high in all[at + 1..] {
      middle = "{between(low, high)}"
      expect "{low}" < middle < "{high}" and Key.read(middle) is not none
    }
  }
}

expect spread(0).is_empty()
expect spread(3).map(made => "{made}") == ["f", "n", "v"]

test "spread keys rise, and take another letter only when they need one" {
  (count, width) = each((1, 1), (25, 1), (26, 2), (625, 2), (626, 3))
  texts = spread(count).map(made => "{made}")
  expect texts.size == count and texts.all(text => text.size == width)
  expect texts.is_sorted() and Set.of(texts).size == count
}

// A dash stands for a note with no key.
fn text_filled(stored: Str) -> Text {
  filled(stored.words().map(word => Key.read(word))).map(made => "{made}").join(" ")
}

test "missing keys are filled in from the top down, around the stored ones" {
  expect text_filled("e k - q w") == "e k n q w"
  expect text_filled("- - e - - f w - -") == "c d e en et f w y z"
  expect text_filled("b bb zz") == "b bb zz"
}

test "a list with no stored key is spread evenly" {
  expect text_filled("- - -") == "f n v"
  expect text_filled("") == ""
}

test "stored keys that fall or repeat are refused" {
  expect text_filled(each("b q k", "- k k", "q - - k b", "k - - k -")) fails OutOfOrder {}
}

// The size of each key that's made by drops into one gap, or at an end. A `v` leaves the next drop
// below the new note, and a `^` leaves it above.
fn sizes_made(previous: Str, next: Str, turns: Str) -> List<Int> {
  var low = Key.read(previous), high = Key.read(next), sizes = List<Int>()
  for turn in turns.bytes {
    made = between(low, high)
    sizes.push(made.letters.size)
    if turn == 'v' { low = made } else { high = made }
  }

  sizes
}

test "5,000 notes in a row stay short, at an end or in a gap" {
  (previous, next, turn, limit) =
    each(("n", "", "v", 5), ("", "n", "^", 6), ("b", "c", "v", 6), ("b", "c", "^", 7))
  expect sizes_made(previous, next, turn.repeat(5000)).all(size => size <= limit)
}

test "a zigzag into one gap adds a letter for every four notes" {
  expect sizes_made("b", "c", "v^".repeat(500)).last() == 1 + 1000 / 4
}

test "a zigzag grows no faster where a counter has just begun" {
  all = short_keys()
  turns = each("v^", "^v").repeat(100)
  for at in 1..all.size {
    expect sizes_made("{all[at - 1]}", "{all[at]}", turns).all(size => size <= 12 + 200 / 4)
  }
}

test "the counter after a run of z's is as long as the run" {
  expect sizes_made("zzzzzzzzzzzz", "", "vv") == [13, 25]
}

test "after a long row, turning after every second drop adds a letter and a half for each" {
  sizes = sizes_made("n", "", "^".repeat(321) + "vv^^".repeat(250))
  expect (sizes[320], sizes[1320]) == (4, 1504)
}

// The most a's, or z's, that either key has in a row.
fn longest_run(previous: Str, next: Str) -> Int {
  both = "{previous} {next}"
  var run = 0
  while both.contains("a".repeat(run + 1)) or both.contains("z".repeat(run + 1)) { run += 1 }
  run
}

// README.md's limits on the letters that some drops add to the longer of their first neighbors.
type Pattern = in_a_row | zigzag | turning_every_second

table Pattern.turns(self) -> List<Text> {
  :in_a_row             => ["vvvv", "^^^^"]
  :zigzag               => ["v^v^", "^v^v"]
  :turning_every_second => ["vv^^", "v^^v", "^^vv", "^vv^"]
}

fn Pattern.most_added(self, run: Int, drops: Int) -> Int {
  if drops == 1 { return max(run, 1) }
  match self {
    :in_a_row => max(2 * run + 2, 8)
    :zigzag => run + 3 + drops / 4
    :turning_every_second => (run + 2) * (drops + 1) / 2
  }
}

fn expect_promised_sizes(previous: Str, next: Str, pattern: Pattern, drops: Int) {
  run = longest_run(previous, next)
  for turns in pattern.turns() {
    for at, size in sizes_made(previous, next, turns.repeat(drops / 4)) {
      expect size - max(previous.size, next.size) <= pattern.most_added(run, at + 1)
    }
  }
}

// Long runs, beside the letters that carry and borrow.
fn drawn_letters(edit rng: random.Rng) -> Text {
  List
    .filled_by(rng.below(4), _ => match rng.below(4) {
      0 => "a".repeat(1 + rng.below(8))
      1 => "z".repeat(1 + rng.below(8))
      else => Text(["b", "c", "n", "y"][rng.below(4)])
    })
    .join("")
}

test "keys grow no faster than promised, between any neighbors" (seed: u64) {
  var rng = random.new(seed)
  for _ in 0..20 {
    shared = drawn_letters(edit rng)
    ends = List.filled_by(2, _ => "{shared}{drawn_letters(edit rng)}").sorted()
    [previous, next] =
      ends.map(text => if Key.read(text) is none { Text("") } else { text }) else continue
    for pattern in Pattern.all {
      expect_promised_sizes(previous, if next == previous { "" } else { next }, pattern, 40)
    }
  }
}

test "100,000 drops in a row add no more than promised" {
  set_time_limit(120s)
  (previous, next) =
    each(("", ""), ("n", ""), ("", "aaab"), ("yzzzc", ""), ("b", "baaac"), ("bzzzzzzn", "c"))
  expect_promised_sizes(previous, next, :in_a_row, 100_000)
}
