// What carries over from one outing to the next.
import json { Json }
import ./harvest { Harvest, NestSize }

pub type Total = Int where it >= 0

// The fields have no defaults, so a record that lacks one counts as damaged.
pub data Memory { next_nest: NestSize, total: Total }
pub Memory is Json

pub const newcomer = Memory { next_nest: harvest.first_nest, total: 0 }

// This goes by what's remembered now, which needn't be the nest that she has just been to.
pub fn Memory.count(edit self, haul: Harvest) {
  claim @total == min(old @total + haul.in_bag, Int.max_value())
  claim if haul.meals.size > 0 {
    @next_nest == min(old @next_nest + 1, 7)
  } else if haul.in_bag > 0 {
    @next_nest == max(old @next_nest - 1, 2)
  } else {
    @next_nest == old @next_nest
  }

  // An outing on which she did nothing at the nest costs her nothing.
  claim if haul.is_untouched() { self == old self }

  // A record can be written by hand, and no number in it may cost her the map.
  @total = @total.saturating_add(haul.in_bag)
  @next_nest = @nest_after(haul.in_bag > 0, not haul.meals.is_empty())
}

// The size of the next nest, after an outing that ends like this.
pub fn Memory.nest_after(self, has_honey: Bool, is_bird_fed: Bool) -> NestSize {
  if is_bird_fed { return min(@next_nest + 1, harvest.largest_nest) }
  if has_honey { max(@next_nest - 1, harvest.smallest_nest) } else { @next_nest }
}
