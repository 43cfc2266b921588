// Says what's going on at this moment.
import ../rules/clock
import ../rules/dish { Dish }
import ../rules/rhythm { Rhythm }
import ../rules/words
import ../state/arranging
import ../state/moment

pub view Now() {
  <section class="now" aria-label="At this moment">
    if moment.headliner is some(entry) {
      <h2>{words.headline(entry.sight)}</h2>
      if entry.sight is :rhythm(rhythm) {
        <p>"{rhythm.meter.words}, until {clock.to_the_minute(rhythm.end())}"</p>
        <Bar rhythm={rhythm}/>
      } else {
        <p>{words.detail(entry.sight)}</p>
        <p class="countdown">{words.countdown(entry.at - moment.time)}</p>
      }
    } else {
      <h2>"Each in its own time"</h2>
      if moment.next_entry is some(next) {
        <p>
          "Next, at {clock.to_the_minute(next.at)}: {words.headline(next.sight).lower_ascii()}."
        </p>
        <button class="felt-button small" on.click={moment.visit(next)}>"Take me there"</button>
      } else {
        <p>"Nothing more is foretold tonight."</p>
      }
    }
  </section>
}

// The bar that's being played, with a dot for each drip that fills as it lands.
view Bar(rhythm: Rhythm) {
  live bar = rhythm.bar_at(moment.time)

  <svg class="drawing bar" viewBox="0 0 280 46" aria-hidden="true">
    <path class="sweep" d="M{x_in(@bar, moment.time)} 2 v42"/>
    <Beats dish={rhythm.quick} bar={@bar} y={12}/>
    <Beats dish={rhythm.slow} bar={@bar} y={34}/>
  </svg>
}

fn x_in(bar: (Int, Int), time: Int) -> Int { 10 + 260 * (time - bar.0) / (bar.1 - bar.0) }

view Beats(dish: Dish, bar: (Int, Int), y: Int) {
  <g class="beats pen-{dish.name}">
    <path d="M10 {y} h260"/>
    for at, time in arranging.evening.landings_between(dish, bar.0 - 1, bar.1) key at {
      <circle class.landed={time <= moment.time} cx={x_in(bar, time)} cy={y} r="7.5"/>
    }
  </g>
}
