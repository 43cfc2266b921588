// The kitchen behind the rack, and the dusk that passes its window.
import ../felt { Coloured }
import ./dusk { ramp }

pub view Room(minutes: Int) {
  <Outside minutes={minutes}/>
  <path class="wall" fill-rule="evenodd" d="M-20-20 H1120 V520 H-20Z M30 14 H985 V262 H30Z"/>
  <path class="tiles" d={"M0 335 H1100 M0 405 H1100 M40 275" + " v200 m76-200".repeat(14)}/>
  <g class="felt">
    <path class="frame" d="M30 14 H985 V262 H30Z M345 14 V262 M690 14 V262"/>
    <path class="sill" d="M14 270 H1000"/>
    <Coloured outline="M-20 480 H1120 V520 H-20Z" colour="#dba56b"/>
    <Coloured
      outline="M-10-10 H98 C92 70 64 128 30 166 C48 200 52 240 50 286 Q20 296-10 286Z"
      colour="#f7b9b0"
    />
    <path
      class="ink fine"
      d="M30 166 L-5 170 M58 10 Q52 80 22 138 M22 14 Q22 70 8 120 M18 196 Q26 230 22 266"
    />
    <Sink/>
    <Lamp is_lit={minutes >= 135}/>
  </g>
  <radialGradient id="lamplight" cx="0.8" cy="0.35" r="0.85">
    <stop offset="0" stop-color="#ffc94d" stop-opacity="0.14"/>
    <stop offset="0.45" stop-color="#b0785a" stop-opacity="0.2"/>
    <stop offset="1" stop-color="#1c1650" stop-opacity="0.55"/>
  </radialGradient>
  <rect
    id="gloom"
    width="1100"
    height="500"
    fill="url(#lamplight)"
    opacity={ramp(minutes, 110, 220)}
  />
}

view Outside(minutes: Int) {
  live zenith = dusk.zenith(minutes)
  live horizon = dusk.horizon(minutes)
  live sunset = ramp(minutes, 0, 175)
  live moonrise = ramp(minutes, 165, 300)

  <linearGradient id="sky" x2="0" y2="1">
    <stop offset="0" stop-color="rgb({@zenith.red} {@zenith.green} {@zenith.blue})"/>
    <stop offset="0.8" stop-color="rgb({@horizon.red} {@horizon.green} {@horizon.blue})"/>
  </linearGradient>
  <rect x="30" y="14" width="955" height="248" fill="url(#sky)"/>
  <rect
    class="streaks"
    x="30"
    y="14"
    width="955"
    height="248"
    opacity={0.3 - 0.2 * ramp(minutes, 120, 200)}
  />
  for star in 0..26 {
    <path
      class="star"
      d="M{70 + star * 277 % 900} {30 + star * star * 37 % 150} h8 m-4-4 v8"
      opacity={ramp(minutes, 140 + star * 3, 160 + star * 3)}
    />
  }
  <g
    id="sun"
    transform="translate({150.0 + 100.0 * @sunset} {(62.0 + 245.0 * @sunset * @sunset).round()})"
  >
    <circle r="27"/>
    for ray in 0..10 {
      <path d="M0-37 v-10" transform="rotate({ray * 36 + minutes})"/>
    }
  </g>
  <path
    id="moon"
    d="M4-27 A27 27 0 1 0 25 10 A23 23 0 0 1 4-27Z"
    transform="translate({150.0 + 110.0 * @moonrise} {(280.0 - 215.0 * @moonrise.sqrt()).round()})"
  />
  <Street minutes={minutes}/>
}

// Each of the neighbours' windows, as its x and y and the minutes at which it's lit and put out.
const neighbours = [
  (122, 232, 100, 250), (146, 232, 128, 205), (283, 226, 118, 285), (307, 226, 150, 232),
  (528, 230, 135, 270), (765, 226, 112, 220), (792, 226, 160, 295),
]

view Street(minutes: Int) {
  live shade = dusk.rooftops(minutes)

  <g fill="rgb({@shade.red} {@shade.green} {@shade.blue})">
    <path
      d={
        "M30 262 V238 H104 V222 L140 196 L156 207 V196 H166 V214 L176 222 V244 H266 V214 L301 186"
          + " L336 214 V244 H410 C384 212 416 190 432 200 C456 182 484 220 456 244 H500 V220 L535 198"
          + " L570 220 V244 H745 V216 L784 190 L823 216 V244 H900 C880 206 950 190 950 244 H985 V262Z"
      }
    />
    // A cat takes the whole evening to get along the garden wall.
    <path
      d="M0 0 C-3-12 3-17 7-18 L6-31 L11-27 H15 L20-31 L19-18 Q22-8 19 0Z M1-1 C-12 0-13-12-8-18 l3 2 C-9-10-7-4 1-5Z"
      transform="translate({185 + minutes * 3 / 2} 245)"
    />
  </g>
  for (x, y, lit, out) in neighbours key x {
    if lit <= minutes < out {
      <rect class="neighbour" x={x} y={y} width="12" height="14" rx="2"/>
    }
  }
}

view Sink() {
  <path class="tap-edge" d="M150 460 V385 C150 335 78 335 78 385"/>
  <path class="tap" d="M150 460 V385 C150 335 78 335 78 385"/>
  <Coloured outline="M130 478 V452 H170 V478Z" colour="#c9cfdd"/>
  <Coloured outline="M222 386 V370 H228 V358 H238 V370 H244 V386Z" colour="#f7b9b0"/>
  <Coloured
    outline="M208 478 C202 440 210 410 220 386 H246 C256 410 264 440 258 478Z"
    colour="#b9e2b4"
  />
  <path class="ink fine" d="M219 442 a9 9 0 1 0 0-.1 M237 424 a5 5 0 1 0 0-.1"/>
  <Coloured outline="M34 478 V458 Q34 452 42 452 H92 Q100 452 100 458 V478Z" colour="#ffe98a"/>
}

view Lamp(is_lit: Bool) {
  <circle class="ink fine bulb" class.lit={is_lit} cx="1044" cy="70" r="12"/>
  if is_lit {
    <path class="beams" d="M1044 94 v14 M1022 88 l-8 11 M1066 88 l8 11"/>
  }
  <path class="ink" d="M1044-5 V34"/>
  <Coloured outline="M1008 68 C1010 22 1078 22 1080 68Z" colour="#f7b9b0"/>
}
