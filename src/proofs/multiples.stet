// Facts about numbers that divide one another.

pub proof fn multiples_are_apart(a: Int, b: Int, unit: Int) {
  require 0 <= a, 0 <= b, 1 <= unit
  claim if a % unit == 0 and b % unit == 0 { a == b or a + unit <= b or b + unit <= a }

  scaling_keeps_order(a / unit, b / unit, unit)
}

pub proof fn multiples_add_up(a: Int, b: Int, unit: Int) {
  require 0 <= a, 0 <= b, 1 <= unit, a % unit == 0, b % unit == 0
  claim (a + b) % unit == 0, if a >= b { (a - b) % unit == 0 }

  prove a + b == (a / unit + b / unit) * unit
  prove a - b == (a / unit - b / unit) * unit
}

pub proof fn multiple_of_multiple(a: Int, b: Int, unit: Int) {
  require 0 <= a, 1 <= b, 1 <= unit
  claim if a % b == 0 and b % unit == 0 { a % unit == 0 }

  if a % b == 0 and b % unit == 0 { prove a == a / b * (b / unit) * unit }
}
