// The rules about a list as a whole.

// Returns the positions of the first item that repeats an earlier one, and of that earlier one.
pub fn first_repeat<T: Key + Copy>(items: [T]) -> (Size, Size)? {
  claim if result is some((later, earlier)) {
    earlier < later < items.size and items[earlier] == items[later]
  }

  claim if result is none {
    every j in 0..items.size {
      every i in 0..j { items[i] != items[j] }
    }
  }

  var seen = Map<T, Size>()
  for at, item in items {
    if seen.get(item) is some(earlier) { return (at, earlier) }
    seen[item] = at
  }

  none
}

// Returns the position of the first number that's below the one before it.
pub fn first_descent(numbers: [i128]) -> Size? {
  claim if result is some(at) { 1 <= at < numbers.size and numbers[at] < numbers[at - 1] }
  claim if result is none {
    every at in 1..numbers.size { numbers[at - 1] <= numbers[at] }
  }

  for at in 1..numbers.size {
    if numbers[at] < numbers[at - 1] { return at }
  }

  none
}
