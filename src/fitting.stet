// Chooses the most stored keys that a list can keep. That's a longest increasing subsequence.
import ./keys { Key, in_order, rises }

pub spec fn key_count(stored: [Key?]) -> Int { stored.count(key => key is not none) }

// Whether emptying some of `stored` gives `left`, and that converts.
pub spec fn is_choice(left: [Key?], stored: [Key?]) -> Bool {
  left.size == stored.size
    and (every at, key in left { key is none or key == stored[at] })
    and rises(left)
}

// A list's stored keys, from the top down, with as few of them emptied as will let the rest rise.
// Of two choices that are as small, this keeps the highest key on which they differ.
pub fn most_that_fit(stored: [Key?]) -> List<Key?> {
  claim is_choice(result, stored)
  claim every other: [Key?] {
    if is_choice(other, stored) { key_count(other) <= key_count(result) }
  }

  lengths = chain_lengths(stored)
  longest = lengths.max() else 0
  var left = List<Key?>(), wanted = longest
  for at, key in stored {
    invariant left.size == at and is_choice(left, stored[..at])
    invariant key_count(left) + wanted == longest and wanted >= 0
    invariant wanted == 0 or any below in at..stored.size {
      lengths[below] == wanted and every above in left { in_order(above, stored[below]) }
    }

    // Keys whose chains are as long never rise, so the first has the greatest key, and it fits.
    if key is not none and lengths[at] == wanted {
      left.push(key)
      wanted -= 1
    } else {
      left.push(none)
    }
  }

  prove every other: [Key?] {
    if is_choice(other, stored) { key_count(other) <= longest }
  } by {
    no_choice_is_longer(other, stored, lengths, 0)
  }

  left
}

spec fn can_follow(stored: [Key?], above: Int, below: Int) -> Bool {
  0 <= above < below < stored.size
    and stored[above] is some(low)
    and stored[below] is some(high)
    and low.letters < high.letters
}

// Whether `lengths` is right from this place down.
spec fn are_chain_lengths(lengths: [Int], stored: [Key?], from: Int) -> Bool {
  lengths.size == stored.size and every at in max(from, 0)..stored.size {
    lengths[at] >= 0
      and (lengths[at] == 0) == (stored[at] is none)
      and (every below in 0..stored.size {
        if can_follow(stored, at, below) { lengths[at] > lengths[below] }
      })
      and (lengths[at] <= 1 or any below in 0..stored.size {
        can_follow(stored, at, below) and lengths[at] == lengths[below] + 1
      })
  }
}

// For each key, how many are in the longest chain of rising keys that starts with it.
fn chain_lengths(stored: [Key?]) -> List<Int> {
  claim are_chain_lengths(result, stored, 0)

  // `starts[n]` is the place of the greatest key so far whose chain has n more. These keys fall.
  var lengths = List.filled(stored.size, 0), starts = List<Int>()
  for at in reverse 0..stored.size {
    invariant are_chain_lengths(lengths, stored, at)
    invariant every above in 0..at { lengths[above] == 0 }
    invariant every n, start in starts { at <= start < stored.size and lengths[start] == n + 1 }
    invariant every j in 0..starts.size {
      every i in 0..j { in_order(stored[starts[j]], stored[starts[i]]) }
    }

    invariant every below in at..stored.size {
      lengths[below] <= starts.size
        and (lengths[below] == 0 or not in_order(stored[starts[lengths[below] - 1]], stored[below]))
    }

    if stored[at] is none { continue }
    more = starts.partition_point(start => in_order(stored[at], stored[start]))
    if more == starts.size { starts.push(at) } else { starts[more] = at }
    lengths[at] = more + 1
  }

  lengths
}

proof fn no_choice_is_longer(other: [Key?], stored: [Key?], lengths: [Int], from: Int) {
  require is_choice(other, stored), are_chain_lengths(lengths, stored, 0), 0 <= from <= stored.size

  spec count = key_count(other[from..])
  claim count == 0 or any at in from..stored.size { other[at] is not none and lengths[at] >= count }

  decreases stored.size - from

  if from < stored.size { no_choice_is_longer(other, stored, lengths, from + 1) }
}
