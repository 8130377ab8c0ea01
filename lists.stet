// The words that claims use for lists of shots or assets, and some facts about them.

pub spec fn occurrences(numbers: [u32], number: Int) -> Int {
  numbers.count(each => each == number)
}

// No number is greater than a later one.
pub spec fn is_ascending(numbers: [u32]) -> Bool {
  every later in 0..numbers.size {
    every at in 0..later { numbers[at] <= numbers[later] }
  }
}

pub spec fn is_sorted_from(sorted: [u32], numbers: [u32]) -> Bool {
  is_ascending(sorted)
    and every number: Int { occurrences(sorted, number) == occurrences(numbers, number) }
}

pub proof fn sorts(sorted: [u32], numbers: [u32]) {
  require is_permutation(sorted, numbers),
    every at in 1..sorted.size { sorted[at - 1] <= sorted[at] }
  claim is_sorted_from(sorted, numbers)
}
