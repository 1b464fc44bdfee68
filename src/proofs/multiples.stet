// Facts about numbers that divide one another.

pub proof fn multiples_are_apart(a: Int, b: Int, unit: Int) {
  require 0 <= a, 0 <= b, 1 <= unit
  claim if a % unit == 0 and b % unit == 0 { a == b or a + unit <= b or b + unit <= a }

  scaling_keeps_order(a / unit, b / unit, unit)
}

pub proof fn multiples_add_up(a: Int, b: Int, unit: Int) {
  require 0 <= a, 0 <= b, 1 <= unit, a % unit == 0, b % unit == 0
  claim (a + b) % unit == 0, if a >= b { (a - b) % unit == 0 }

  prove a + b == (a / unit + b / unit) * unit
  prove a - b == (a / unit - b / unit) * unit
}

pub proof fn multiple_of_multiple(a: Int, b: Int, unit: Int) {
  require 0 <= a, 1 <= b, 1 <= unit
  claim if a % b == 0 and b % unit == 0 { a % unit == 0 }

  if a % b == 0 and b % unit == 0 { prove a == a / b * (b / unit) * unit }
}

pub spec fn is_power_of_two(n: Int) -> Bool { n > 0 and n & (n - 1) == 0 }

pub proof fn halving(n: Int) {
  require is_power_of_two(n), n <= 1 << 60
  claim if n > 1 { is_power_of_two(n / 2) and n == 2 * (n / 2) } by bits
}

pub proof fn powers_divide(small: Int, large: Int) {
  require is_power_of_two(small), is_power_of_two(large), small <= large <= 1 << 60
  decreases large
  claim large % small == 0

  if small < large {
    halving(large)
    prove small <= large / 2 by bits
    powers_divide(small, large / 2)
    multiples_add_up(large / 2, large / 2, small)
  }
}

// As many whole units as fit below a limit, or fewer, come to a multiple that's below it.
pub proof fn whole_steps(steps: Int, unit: Int, limit: Int) {
  require 1 <= unit, 1 <= limit, 0 <= steps <= (limit - 1) / unit
  claim 0 <= steps * unit < limit, steps * unit % unit == 0

  scaling_keeps_order(steps, (limit - 1) / unit, unit)
}
