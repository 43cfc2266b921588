// The felt-tip look that all the drawings share.

// Draw this once. style.css refers to its ids.
pub view Pens() {
  <svg class="pens" aria-hidden="true">
    <defs>
      // A felt-tip leaves a dark line where two strokes overlap, and paper where they miss.
      <pattern
        id="streaks"
        width="90"
        height="37"
        patternUnits="userSpaceOnUse"
        patternTransform="rotate(-38)"
      >
        <g fill="none" stroke-linecap="round">
          <path
            d="M0 4 Q45 6 90 4 M0 22 Q40 19 90 22"
            stroke="#30104a"
            stroke-opacity="0.1"
            stroke-width="3.5"
          />
          <path
            d="M6 13 Q30 11 58 13 M42 31 Q62 32 86 30"
            stroke="#fffdf5"
            stroke-opacity="0.42"
            stroke-width="2"
          />
        </g>
      </pattern>
      <filter id="felt" x="-15%" y="-15%" width="130%" height="130%">
        <feTurbulence type="fractalNoise" baseFrequency="0.035" numOctaves="2" seed="4"/>
        <feDisplacementMap
          in="SourceGraphic"
          scale="4.5"
          xChannelSelector="R"
          yChannelSelector="G"
        />
        <feGaussianBlur stdDeviation="0.25"/>
      </filter>
    </defs>
  </svg>
}

// A shape that's outlined, and coloured in without quite keeping to the lines.
pub view Coloured(outline: Str, colour: Literal = "var(--pen)") {
  <path d={outline} style.fill="var(--paper)"/>
  <g transform="translate(3.5 2)">
    <path d={outline} style.fill={colour}/>
    <path class="streaks" d={outline}/>
  </g>
  <path class="ink" d={outline}/>
}
