// Finds the eclipses, which are the moments when every dish's drip lands at once.
import ./dish { Dish }
import ./evening { Evening }
import ./watching { watched_until }

pub fn find_all(evening: Evening) -> List<Int> {
  claim every time in result {
    every dish: Dish { watched_until(evening.plan, time).lands(dish, time) }
  }

  // Any dish's drips would do, and the ladle has the fewest.
  evening.landings[Int(Dish.ladle)].filter(time => Dish.all.all(dish => lands(evening, dish, time)))
}

fn lands(evening: Evening, dish: Dish, time: Int) -> Bool {
  drips = evening.landings[Int(dish)]
  drips.get(drips.partition_point(drip => drip < time)) == time
}
