// Comparisons that aren't valid orders, for the tests and the scripts.

import random
import ./records { Record }

pub type Mistake =
  // These are wrong all the time.
  | or_equal
  | always
  | always_but_for_one_pair
  | rock_paper_scissors

  // These are nearly always right, so the sort borrows keys and takes its usual paths, and only
  // then is misled.
  | regular_slips
  | random_slips
  | rare_bad_pairs
  | one_key_ties_with_all
  | rare_keys_tie_with_all
  | turns_round

// A comparison that makes a mistake. It's right for its first `honest_calls`, and then the rare
// mistakes come once in `rarity`.
pub data InvalidOrder {
  mistake: Mistake,
  rarity: Int = 1,
  honest_calls: Int = 0,
  rng: random.Rng = random.new(1),
  calls: Int = 0,
}

pub fn InvalidOrder.compare(edit self, a: Record, b: Record) -> Bool {
  @calls += 1
  is_less = a.key < b.key
  if @calls <= @honest_calls { return is_less }

  match @mistake {
    :or_equal => a.key <= b.key
    :always => true
    // The exception keeps one call from just reversing the records.
    :always_but_for_one_pair => a.serial != 1 or b.serial != 0
    :rock_paper_scissors => (a.key + 1) % 3 == b.key % 3
    :regular_slips => is_less != (@calls % @rarity == 0)
    :random_slips => is_less != (@rng.below(@rarity) == 0)
    :rare_bad_pairs => is_less != ((a.serial * 7919 + b.serial * 104_729) % @rarity == 0)
    :one_key_ties_with_all => is_less and a.key != 5 and b.key != 5
    :rare_keys_tie_with_all => is_less and a.key % @rarity != 1 and b.key % @rarity != 1
    :turns_round => if @calls <= 50 * @rarity { is_less } else { b.key < a.key }
  }
}
