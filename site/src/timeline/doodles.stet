// The doodles above the ribbons, which the lists of sights and offers use too.
import ../hand/button { DrawnButton }
import ../hand/doubles
import ../rules/almanac { Entry, Sight }
import ../rules/clock
import ../rules/dish { Dish }
import ../rules/words
import ../state/arranging
import ../state/moment
import ./paper { Paper, ribbons_foot, ribbons_top }
import ./sights
import ./spacing { full_size }

// Each is about 36 across, with its middle at the origin.
pub view Doodle(sight: Sight) {
  match sight {
    :eclipse => {
      for ray in 0..12 {
        <path
          class="ray pen-{Dish.all[ray % 6].name}"
          d="M0-12 V{-15 - ray % 2 * 2}"
          transform="rotate({ray * 30})"
        />
      }
      <circle class="corona" cx="1" cy="-1" r="9"/>
      <circle class="shadow" cx="-0.5" cy="0.5" r="8"/>
    }
    :pour => {
      <path class="ink fine bowl pen-ladle" d="M-8 0 C0 17 22 3 11-11Z M11-11 L6-17"/>
      <path class="spill" d="M-10-2 Q-15 2-14 9 M-14 14 v1 M-8 11 v3"/>
    }
    :rhythm(rhythm) => {
      <path class="twist pen-{rhythm.slow.name}" d="M-15 6 C-6 6-7-6 0-6 S6 6 15 6"/>
      <path class="twist pen-{rhythm.quick.name}" d="M-15-6 C-6-6-7 6 0 6 S6-6 15-6"/>
    }
    :last_drip(dish) => <path class="ray pen-{dish.name}" d="M-9 3 h7 l-7 8 h7 M1-8 h9 l-9 10 h9"/>
    :change => <path class="pencil" d="M0 15 L0 7 L9-9 L15-5 L6 11Z M0 7 L6 11"/>
  }
}

// A doodle as a little picture of its own, for a row of a list.
pub view DoodleIcon(sight: Sight) {
  <svg class="drawing doodle-icon" viewBox="-19 -19 38 38" aria-hidden="true">
    <Doodle sight={sight}/>
  </svg>
}

// The dotted lines that hang from the eclipses and pours.
pub view PlumbLines(paper: Paper) {
  live shown = sights.in_view(arranging.entries, paper)

  for at, entry in @shown key at {
    if entry.is_rare() {
      <path class="plumb" d="M{paper.x(entry.at)} {ribbons_top} V{ribbons_foot}"/>
    }
  }
}

pub view Doodles(paper: Paper, on.press_down: PointerEvent) {
  live doodles = spacing.place(sights.doodled(arranging.entries, paper), paper)

  // A doodle that has moved aside is tethered to its time.
  for at, doodle in @doodles key at {
    home = paper.x(doodle.entry.at)
    if (doodle.x - home).abs() > 2.0 {
      curve = "Q{doodle.x} {ribbons_top} {home.to_fixed(1)} {ribbons_top + 2.0}"
      <path class="tether" d="M{doodle.x} {19.0 + doodle.size / 3.0} {curve}"/>
    }
  }
  for at, doodle in @doodles key at {
    <Marker
      entry={doodle.entry}
      x={doodle.x}
      scale={doodle.size / full_size}
      on.pointerdown={on.press_down(event)}
    />
  }
}

view Marker(entry: Entry, x: F64, scale: F64, ...DrawnButton) {
  live label = "{clock.to_the_minute(entry.at)}, {words.headline(entry.sight)}"

  <DrawnButton
    class="doodle"
    transform="translate({x.to_fixed(1)} 19)"
    aria-label={@label}
    data-tip={@label}
    ...
    on.press={moment.visit(entry)}
    on.click={doubles.ignore_double_of(event)}
  >
    <circle r={min(18.0 * scale, if entry.is_rare() { 18.0 } else { 11.0 })} fill="transparent"/>
    <g transform="scale({scale})"><Doodle sight={entry.sight}/></g>
  </DrawnButton>
}
