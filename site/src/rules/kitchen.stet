// All that's true of the water at one moment, and the step to the next thing that happens.
import ./clock { Time, midnight, second }
import ./dish { Dish, dish_count }
import ./drip { Swelling }
import ./proofs/laws
import ./rack { Rack, Spot }
import ./proofs/soundness { has_water_to_last, is_on_time, is_sound }
import ./water { Water }

// The ladle tips when it holds this much, and pours out all but its dregs.
pub const ladle_brim = 1_600
pub const ladle_dregs = 500

pub const draft_interval = 20 * second

// Water that has let go of a dish. It's one drop, unless the ladle has tipped.
pub data Fall { from: Spot, drops: Size, lands_at: Int }

pub fn Fall.is_pour(self) -> Bool { @drops > 1 }

pub type Kitchen {
  pub readonly water: Water = Water(),
  swellings: [Swelling?; dish_count] = [none; dish_count],
  last_falls: [Fall?; dish_count] = [none; dish_count],
  // When the ladle's last pour landed. At first that's long enough ago to have no effect.
  pub readonly woken_at: Int = -drip.settling_time,
  pub readonly next_event: Int = 0,
}
  // Only the ladle pours.
  claim every dish: Dish {
    dish == :ladle or not (@last_falls[Int(dish)] is some(fall) and fall.is_pour())
  }

pub fn Kitchen.new() -> Kitchen { Kitchen {} }

pub fn Kitchen.swelling(self, dish: Dish) -> Swelling? { @swellings[Int(dish)] }
pub fn Kitchen.last_fall(self, dish: Dish) -> Fall? { @last_falls[Int(dish)] }

pub fn Kitchen.lands(self, dish: Dish, now: Int) -> Bool {
  @last_fall(dish) is some(fall) and fall.lands_at == now
}

// How many of a dish's drops land now.
pub spec fn Kitchen.landing(self, dish: Dish, now: Int) -> Int {
  if @last_fall(dish) is some(fall) and fall.lands_at == now { fall.drops } else { 0 }
}

pub spec fn Kitchen.pours(self, now: Int) -> Bool { @landing(:ladle, now) > 1 }

pub spec fn Kitchen.nothing_lands_between(self, from: Int, to: Int) -> Bool {
  every dish: Dish {
    not (@last_fall(dish) is some(fall) and from < fall.lands_at < to)
  }
}

// Does everything that happens at `next_event`, with the dishes standing as they do in `rack`.
pub fn Kitchen.step(edit self, rack: Rack) {
  proved require is_sound(self) and @next_event <= midnight
  claim never panics
  claim terminates
  claim is_sound(self)
  claim laws.are_kept(old self, self, rack, old @next_event)
  claim laws.wet_dishes_drip(self)
  claim @next_event > old @next_event and @nothing_lands_between(old @next_event, @next_event)
  claim @next_event <= (old @next_event / draft_interval + 1) * draft_interval

  now = @next_event
  @land(rack, now)
  @dry(now)
  @let_go(rack, now)
  @gather(rack, now)
  @next_event = @first_event_after(now)
}

fn Kitchen.land(edit self, rack: Rack, now: Time) {
  proved require every dish: Dish { @landing(dish, now) <= @water.on(dish) }
  claim never panics
  claim self == Kitchen { ..old self, water: @water, woken_at: @woken_at }
  claim @woken_at == if @pours(now) { now } else { old @woken_at }
  claim @water.in_tray == old @water.in_tray + laws.caught(old self, rack, none, now)
  claim every dish: Dish {
    @water.on(dish)
      == (old @water).on(dish) - @landing(dish, now) + laws.caught(old self, rack, dish, now)
  }

  spec before = self
  for done, dish in Dish.all {
    spec landed = Dish.all[..done]

    invariant self == Kitchen { ..before, water: @water, woken_at: @woken_at }
    invariant @woken_at
      == if Int(Dish.ladle) < done and @pours(now) { now } else { before.woken_at }
    invariant @water.in_tray
      == before.water.in_tray + landed.sum(from => laws.caught_from(from, before, rack, none, now))
    invariant every to: Dish {
      lost = if Int(to) < done { before.landing(to, now) } else { 0 }
      gained = landed.sum(from => laws.caught_from(from, before, rack, to, now))
      gained >= 0 and @water.on(to) == before.water.on(to) - lost + gained
    }

    if @last_fall(dish) is some(fall) and fall.lands_at == now {
      @water.transfer(dish, rack.beneath(fall.from), fall.drops)
      if fall.is_pour() { @woken_at = now }
    }
  }
}

fn Kitchen.dry(edit self, now: Time) {
  claim never panics
  claim self == Kitchen { ..old self, water: @water } and @water.in_tray == old @water.in_tray
  claim every dish: Dish {
    @water.on(dish) == max((old @water).on(dish) - laws.dried(dish, now), 0)
  }

  if now == 0 or now % draft_interval != 0 { return }
  for dish in Dish.all {
    if now / draft_interval % dish.drafts_a_drop == 0 { @water.evaporate(dish) }
  }
}

fn Kitchen.let_go(edit self, rack: Rack, now: Time) {
  proved require every dish: Dish {
    is_on_time(self, dish, now) and has_water_to_last(self, dish, now + 1)
  }

  claim never panics
  claim self == Kitchen { ..old self, swellings: @swellings, last_falls: @last_falls }
  claim every dish: Dish { laws.falls_as_it_lets_go(old self, self, rack, dish, now) }
  claim every dish: Dish {
    @swelling(dish) is none or @swelling(dish) == (old self).swelling(dish)
  }

  claim every dish: Dish {
    is_on_time(self, dish, now + 1) and has_water_to_last(self, dish, now + 1)
  }

  spec before = self
  shakes = drip.count_shakes(@swellings, now)
  for done, dish in Dish.all {
    invariant self == Kitchen { ..before, swellings: @swellings, last_falls: @last_falls }
    invariant every other: Dish {
      if Int(other) < done {
        laws.falls_as_it_lets_go(before, self, rack, other, now)
          and (@swelling(other) is none or @swelling(other) == before.swelling(other))
      } else {
        @swelling(other) == before.swelling(other) and @last_fall(other) == before.last_fall(other)
      }
    }

    if @swelling(dish) is some(drop) and drop.lets_go(now, shakes) {
      drops = drops_shed(dish, @water.on(dish))
      @last_falls[Int(dish)] = Fall { from: rack.spot(dish), drops, lands_at: now + drip.fall_time }
      @swellings[Int(dish)] = none
    }
  }
}

fn drops_shed(dish: Dish, held: Size) -> Size {
  if dish == :ladle and held >= ladle_brim { held - ladle_dregs } else { 1 }
}

// Starts a new drop on each bare lip, if its dish is wet enough.
fn Kitchen.gather(edit self, rack: Rack, now: Time) {
  proved require -drip.settling_time <= @woken_at <= now
  proved require every dish: Dish {
    is_on_time(self, dish, now + 1) and has_water_to_last(self, dish, now + 1)
  }

  claim never panics
  claim self == Kitchen { ..old self, swellings: @swellings }
  claim every dish: Dish {
    hanging = (old self).swelling(dish)
    if hanging is none {
      laws.begins_a_drop(self, rack, dish, now)
    } else {
      @swelling(dish) == hanging
    }
  }

  claim every dish: Dish {
    is_on_time(self, dish, now + 1) and has_water_to_last(self, dish, now + 1)
  }

  for dish in Dish.all {
    if @swelling(dish) is not none { continue }
    time =
      drip.swelling_time(dish, @water.on(dish), rack.spot(dish).tilt, now - @woken_at) else continue
    @swellings[Int(dish)] = Swelling { since: now, due: now + time }
  }
}

fn Kitchen.first_event_after(self, now: Time) -> Int {
  claim result > now and @nothing_lands_between(now, result)
  claim every dish: Dish {
    not (@swelling(dish) is some(drop) and now < drop.due < result)
  }

  var first = (now / draft_interval + 1) * draft_interval
  for dish in Dish.all {
    if @swelling(dish) is some(drop) and now < drop.due < first { first = drop.due }
    if @last_fall(dish) is some(fall) and now < fall.lands_at < first { first = fall.lands_at }
  }

  first
}
