// The least of some numbers, for claims.

pub spec fn least_of(numbers: [Int]) -> Int {
  if numbers.is_empty() { 0 } else { numbers[position_of_least(numbers)] }
}

pub spec fn position_of_least(numbers: [Int]) -> Int {
  decreases numbers.size

  claim numbers.is_empty() or 0 <= result < numbers.size
  claim every number in numbers { numbers[result] <= number }

  if numbers.size <= 1 { return 0 }

  last = numbers.size - 1
  best = position_of_least(numbers[..last])
  if numbers[last] < numbers[best] { last } else { best }
}
