@import "stet/look";

@palette { color: #c8432f; gray: warm; buttons: ink }

:root {
  --font-sans: "Iowan Old Style", Charter, Georgia, "DejaVu Serif", serif;
  --font-size: 14px;
  --paper: #fdf7e8;
  --ink: #2f2a45;
  --pencil: #6b6377;
  --highlighter: #ffe98a;
  --water: #58c4f0;
  --deep-water: #1565a8;
  --wishful: #b5247c;
  --wishful-paper: #ffe3f1;
}

html, body, .page { background: var(--paper); color: var(--ink) }

/* Each dish has one pen, which colours it wherever it appears. */
.pen-colander { --pen: #f0553d }
.pen-saucer { --pen: #1fb5ad }
.pen-teapot { --pen: #a069dd }
.pen-mug { --pen: #f7b21b }
.pen-plate { --pen: #4a80ec }
.pen-ladle { --pen: #72b836 }

.drawing { fill: none; stroke-linecap: round; stroke-linejoin: round; user-select: none }
.drawing .ink { stroke: var(--ink); stroke-width: 5 }
.drawing .ink.fine { stroke-width: 3 }
.drawing .streaks { fill: url(#streaks) }
.drawing .felt { filter: url(#felt) }
.drawing :focus:not(:focus-visible) { outline: none }
.pens { position: absolute; width: 0; height: 0 }

.page {
  display: grid;
  grid-template: "masthead masthead" "scene panel" "below below" / minmax(0, 1fr) 320px;
  gap: 8px 14px;
  margin: 0 auto;
  padding: 8px 16px;
}
.below { grid-area: below; display: grid; grid-template-columns: minmax(0, 1fr) }

@media (max-width: 1049px) {
  .page { grid-template: "masthead" "scene" "below" "panel" / minmax(0, 1fr) }
}

/* A preview has a pen and a paper of its own, for its picture, card and timeline. */
.page.previewing .scene, .page.previewing .now { border-color: var(--wishful); border-style: dashed }
.previewing #timeline { --paper: #ffeef4; border-radius: 18px 10px 20px 12px; background: var(--paper) }

/* Its banner takes the title's place in a wide window, and lies along the foot of a narrow one. */
@media (min-width: 1050px) {
  .previewing header h1, .previewing header p { opacity: 0 }
}

@media (max-width: 1049px) {
  .page.previewing { padding-bottom: 96px }
  .previewing .toasts { --toasts-inset: auto 1rem 96px auto }
  html:has(.previewing) { scroll-padding-bottom: 96px }
}

button.felt-button {
  border: 2.5px solid var(--ink);
  border-radius: 13px 8px 14px 9px / 9px 13px 8px 14px;
  background: #fffdf6;
  box-shadow: none;
  color: var(--ink);
  font-weight: 700;
}
button.felt-button:hover:enabled, button.felt-button[aria-pressed="true"] { background: var(--highlighter) }
