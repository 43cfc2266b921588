// Handwriting, drawn as pen strokes so that it looks the same on every device.

// A letter stands on y = 0. Small letters are 10 high, and tall ones 17.
table glyph(letter: Char) -> (F64, Str) {
  'a'  => (9.0, "M8-9 C1-13-3 0 3 0 Q7 0 8-10 Q7.5-3 9 0")
  'b'  => (8.0, "M0-17 L.5 0 M.5-6 C6-16 13 1 .5-.5")
  'c'  => (7.5, "M7-9 C-1-14-3 4 7.5-1")
  'd'  => (9.0, "M8-8 C1-14-3 0 3 0 Q7 0 8-7 M8.5-17 Q7.5-5 9 0")
  'e'  => (8.0, "M.5-5 C12-5 7-13 2-9 C-2-5 0 3 8-1")
  'g'  => (8.5, "M8-9 C1-13-3 0 3-.5 Q7-1 8-10 C9 4 7 9 1 5")
  'h'  => (8.0, "M.5-17 L0 0 M.3-5 C5-13 9-11 8 0")
  'i'  => (1.5, "M.8-9.5 L.5 0 M1-15 v.2")
  'k'  => (8.0, "M.5-17 L0 0 M7-10.5 L1-5 L8 0")
  'l'  => (2.5, "M.8-17 Q-.5 0 2.5 0")
  'm'  => (13.0, "M0-10 L.3 0 M.3-6 C4-13 7-10 6.5 0 M6.5-6 C11-13 13.5-10 13 0")
  'n'  => (8.0, "M0-10 L.3 0 M.3-5 C5-13 9-11 8 0")
  'o'  => (8.5, "M4.5-10 C-1-10-1.5 0 4 0 C10 0 10-10 3.5-10")
  'p'  => (8.0, "M0-10 L.5 7 M.5-6 C6-16 13 1 .5-.5")
  'r'  => (6.5, "M0-10 L.4 0 M.4-5 Q3-11 6.5-9.5")
  's'  => (7.0, "M6.5-9.5 C0-12-2-6 3.5-5 C9-4 7 2 0-.8")
  't'  => (7.0, "M3-15 Q1.5 2 7-.5 M0-9.5 L7-10")
  'u'  => (8.5, "M.3-10 C-1 3 7 2 8-10 Q7.5-3 8.5 0")
  'v'  => (8.0, "M0-10 L4 0 L8-10.3")
  'w'  => (12.5, "M0-10 L3 0 L6.3-8 L9.5 0 L12.5-10.3")
  'y'  => (8.5, "M0-10 L4.3-.5 M8.5-10.3 Q4 8 0 6")
  'A'  => (12.0, "M0 0 L6-17 L12 .3 M1.5-5.5 L11-6.5")
  'D'  => (11.5, "M1-17 L1.3 0 M-.5-17 C15-17 15 0 0 .2")
  'R'  => (11.0, "M1-17 L.8 0 M-.5-16.5 C13-19 13-7 2-7.5 L11 .3")
  'T'  => (11.0, "M-.5-16.5 L12-17.3 M5.8-17 L5.5 0")
  '0'  => (9.0, "M5-16 C-1.5-16-1.5 0 4.5 0 C10.5 0 10.5-16 4-16")
  '1'  => (9.0, "M1.5-12.5 L5.5-16 L5 0")
  '2'  => (9.0, "M.5-13 C5-20 15-13 .3 0 L9-.4")
  '3'  => (9.0, "M1-15 C9-19 11-10 4-8.5 C12-9 10 4 .3-1.5")
  '4'  => (9.0, "M4-16 L0-5 L9.5-5.5 M7.3-12 L7 0")
  '5'  => (9.0, "M8.5-16 H2 L1-9 C12-13 11 4 .3-1.2")
  '6'  => (9.0, "M7-16 C-1-13-2 0 4.5 0 C11 0 10-13 .8-7")
  '7'  => (9.0, "M0-15.5 L9-16 Q4.5-8 3.5 0")
  '8'  => (9.0, "M4.5-8.5 C-5-18 14-19 4.5-8.5 C-8 3 17 3 4.5-8.5")
  '9'  => (9.0, "M8.5-14 C2-21-4-7 3.5-7.5 Q7.5-8 8.5-14 L7 0")
  ':'  => (1.5, "M.8-10 v.2 M.6-2 v.2")
  else => (4.0, "")
}

const letter_gap = 3.8

fn width_of(words: Str) -> F64 {
  var width = 0.0
  for letter in words.chars { width += glyph(letter).0 + letter_gap }
  width
}

// For use inside an <svg>. The words have to be ASCII, and begin at the origin.
pub view Strokes(words: Str) {
  for at, letter in words.bytes key at {
    left = width_of(words[..at])
    lean = at * 5 % 7 - 3
    <path d={glyph(Char(letter)).1} transform="translate({left.to_fixed(1)}) rotate({lean})"/>
  }
}

// Takes its size and colour from the text around it.
pub view Lettering(words: Str) {
  <span class="sr-only">{words}</span>
  <svg class="drawing lettering" viewBox="-3 -21 {width_of(words) + 2.0} 29" aria-hidden="true">
    <Strokes words={words}/>
  </svg>
}
