// The account of every drop. Other files can only move water by the methods here.
import ./dish { Dish, dish_count }

pub const all_drops = 33_300

// A drop that's in the air is still counted on the dish that it left, until it lands.
pub type Water {
  pub readonly on_dishes: [Size; dish_count],
  pub readonly in_tray: Size = 0,
  pub readonly evaporated: Size = 0,
}
  // Every drop is on a dish, in the tray or evaporated.
  claim @on_dishes.sum() + @in_tray + @evaporated == all_drops

pub fn Water.new() -> Water {
  claim every dish: Dish { result.on(dish) == dish.drops }

  var on_dishes: [Size; dish_count] = [0; dish_count]
  for dish in Dish.all { on_dishes[Int(dish)] = dish.drops }
  Water { on_dishes }
}

pub fn Water.on(self, dish: Dish) -> Size { @on_dishes[Int(dish)] }

// Moves drops from one dish to another, or to the tray if there's no `catcher`.
pub fn Water.transfer(edit self, dish: Dish, catcher: Dish?, drops: Size) {
  require drops <= @on(dish)
  claim @evaporated == old @evaporated
  claim @in_tray == old @in_tray + (if catcher is none { drops } else { 0 })
  claim every other: Dish {
    @on(other) + (if other == dish { drops } else { 0 })
      == (old self).on(other) + (if catcher == other { drops } else { 0 })
  }

  @on_dishes[Int(dish)] -= drops
  if catcher is some(below) { @on_dishes[Int(below)] += drops } else { @in_tray += drops }
}

// Dries one drop off a dish, if it has one.
pub fn Water.evaporate(edit self, dish: Dish) {
  claim @on(dish) == max(old @on(dish) - 1, 0) and @in_tray == old @in_tray
  claim every other: Dish { other == dish or @on(other) == (old self).on(other) }

  if @on(dish) == 0 { return }
  @on_dishes[Int(dish)] -= 1
  @evaporated += 1
}
