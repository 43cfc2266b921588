// Finds the eclipses, which are the moments when every dish's drip lands at once.
import ./dish { Dish }
import ./evening { Evening }

pub spec fn is_at(evening: Evening, time: Int) -> Bool {
  every dish: Dish { evening.has_drip(dish, time) }
}

pub fn find_all(evening: Evening) -> List<Int> {
  claim never panics
  claim terminates
  claim every time: Int { result.has(time) == is_at(evening, time) }

  // Any dish's drips would do, and the ladle has the fewest.
  evening.landings[Int(Dish.ladle)].filter(time => all_land(evening, time))
}

pub fn all_land(evening: Evening, time: Int) -> Bool {
  Dish.all.all(dish => lands(evening, dish, time))
}

fn lands(evening: Evening, dish: Dish, time: Int) -> Bool {
  claim result == evening.has_drip(dish, time)

  drips = evening.landings[Int(dish)]
  drips.get(drips.partition_point(drip => drip < time)) == time
}
