@import "stet/look";

@palette { color: #8d7be0 }

:root {
  --radius: 12px;
  --font-heading: "Iowan Old Style", "Palatino Linotype", Georgia, "Liberation Serif", serif;
  --night: #100e22;
  --cream: #f7efdc;
  --gold: #f3c969;
  --dim: #b3add0;
  --ink: #35303f;
}

body {
  min-height: 100dvh;
  background: radial-gradient(120% 70% at 50% 0, #232050, var(--night)) var(--night);
  color: var(--cream);
}

/* The picture and the map are as large as they can be with everything still on the screen. */
main {
  display: grid;
  grid-template:
    "header header" auto
    "picture map" auto
    "controls note" minmax(3rem, auto)
    "diary diary" auto
    / minmax(0, 1fr) minmax(0, 1fr);
  gap: 0.75rem 1.25rem;
  width: min(100%, max(60rem, (100dvh - 17rem) * 8 / 3));
  margin: 0 auto;
  padding: 0.75rem 1.25rem;
  background: none;
  outline: none;
}

main > header {
  grid-area: header;
  display: flex;
  flex-wrap: wrap;
  align-items: center;
  gap: 0.25rem 1rem;
}

hgroup {
  margin-right: auto;
}

hgroup p {
  margin: 0;
  color: var(--dim);
  font-size: 0.9rem;
}

h1 {
  font-size: 1.9rem;
  font-style: italic;
  font-weight: 400;
}

.nights,
.tools {
  display: flex;
  gap: 0.25rem;
}

/* The nights squeeze up before they take a line of their own. */
.nights {
  flex: 1 1 25rem;
  gap: 0;
  max-width: 35rem;
}

.nights button {
  display: grid;
  flex: 1;
  gap: 0.1rem;
  justify-items: center;
  padding: 0.25rem 0;
  color: var(--dim);
  font-size: 0.85rem;
}

.nights button[aria-pressed="true"] {
  background: #ffffff1c;
  color: var(--cream);
}

.stars {
  display: flex;
  gap: 0.1rem;
}

.stars svg {
  width: 0.7rem;
  height: 0.7rem;
  color: #7a74a0;
}

.stars svg.earned {
  color: var(--gold);
  fill: currentColor;
}

.verdict {
  flex: 1;
  flex-wrap: wrap;
  justify-content: space-between;
  gap: 0.25rem 0.75rem;
  margin: 0;
  padding: 0;
  font-size: 0.9rem;
}

.verdict li {
  display: flex;
  align-items: center;
  gap: 0.35rem;
  margin: 0;
}

.verdict li.earned {
  color: var(--cream);
}

.verdict svg {
  width: 1.3rem;
  height: 1.3rem;
}

canvas {
  display: block;
  width: 100%;
  height: auto;
}

.picture {
  grid-area: picture;
  position: relative;
  overflow: hidden;
  margin: 0;
  border-radius: 18px;
  box-shadow: 0 0 0 1px #ffffff1c, 0 12px 40px #0008;
}

.picture figcaption {
  position: absolute;
  inset: auto 0 0;
  margin: 0;
  padding: 1.6rem 1rem 0.6rem;
  background: linear-gradient(#07061400, #070614d8 65%);
  color: var(--cream);
  font: italic 1.1rem/1.25 var(--font-heading);
  text-align: center;
  text-shadow: 0 1px 4px #000;
  text-wrap: balance;
}

.paused {
  position: absolute;
  inset: 0.75rem 0.75rem auto auto;
  padding: 0.2rem 0.9rem;
  border-radius: 1rem;
  background: #070614c0;
  font: italic 1.1rem var(--font-heading);
}

/* At our house, the ending's words go in the sky, clear of the garden path. */
.picture figcaption.outdoors {
  inset: 0 0 auto;
  padding: 0.8rem 1.1rem 2rem;
  background: linear-gradient(#070614b0, #07061400);
  text-align: left;
}

.picture .outdoors h2 + p {
  max-width: 55%;
  margin-top: 0.2rem;
}

.picture h2 {
  color: var(--gold);
  font: inherit;
  font-size: 1.6rem;
}

.paper {
  grid-area: map;
  position: relative;
  align-self: start;
  border-radius: 4px;

  /* The two gradients are the creases from being folded in her pocket. */
  background:
    linear-gradient(90deg, #0000 46%, #0000000b 50%, #fff3 50%, #0000 53%),
    linear-gradient(#0000 46%, #0000000b 50%, #fff3 50%, #0000 53%),
    var(--cream);
  box-shadow: inset 0 0 50px #b08a4a38, 0 12px 40px #0008;
}

.paper .marks {
  position: absolute;
  inset: 0;
}

.paper.drawable {
  cursor: crosshair;
  touch-action: manipulation;
  -webkit-tap-highlight-color: transparent;
  user-select: none;
}

.note {
  grid-area: note;
  position: relative;
  display: flex;
  align-items: center;
  gap: 0.5rem;
  color: var(--dim);
  font-size: 0.95rem;
  line-height: 1.3;
}

.note p {
  flex: 1;
}

.controls {
  grid-area: controls;
  container-type: inline-size;
  position: relative;
  display: flex;
  align-items: center;
  gap: 0.6rem;
}

.controls button {
  flex: 1 1 auto;
  min-height: 3rem;
  font-size: 1.05rem;
  touch-action: manipulation;
}

.controls button.primary {
  border-color: var(--gold);
  background: var(--gold);
  color: #2a2008;
}

.controls button.ghost {
  flex: 0 0 7.5rem;
}

.controls button.skip {
  flex: 0 0 auto;
}

.controls input {
  flex: 4 1 0;
  min-width: 0;
  accent-color: var(--gold);
}

.controls small {
  color: inherit;
  font-weight: 400;
}

.stillness {
  flex: 1;
}

.stillness progress {
  width: 100%;
}

.note small {
  font-size: 0.8rem;
}

.note b,
.moral p {
  color: var(--cream);
}

.welcome {
  grid-area: diary;
  display: grid;
  grid-template-columns: repeat(auto-fit, minmax(16rem, 1fr));
  gap: 0.75rem 2rem;
  margin: 0;
  padding: 0.5rem 0;
  color: var(--dim);
  font-size: 0.95rem;
  list-style: none;
}

.welcome li {
  margin: 0;
}

.welcome h2 {
  display: flex;
  align-items: center;
  gap: 0.5rem;
  margin-bottom: 0.25rem;
  color: var(--gold);
  font-size: 1.3rem;
  font-style: italic;
  font-weight: 400;
}

.welcome kbd {
  font: 0.75rem var(--font-sans);
}

/* One card for each street of the ride. */
.cards {
  grid-area: diary;
  display: flex;
  flex-wrap: wrap;
  align-items: stretch;
  gap: 0.5rem;
  margin: 0;
  padding: 0.25rem 0;
  list-style: none;
}

.cards li {
  display: flex;
  margin: 0;
}

.street-card {
  display: flex;
  align-items: center;
  gap: 0.25rem;
  height: 6.25rem;
  padding: 0.25rem 0.4rem;
  border: 1px solid #ffffff20;
  border-radius: 8px;
  background: #211e40;
  color: var(--cream);
  font-weight: 400;
  animation: deal 0.35s ease-out;
}

.street-card.peeked {
  background: var(--cream);
  color: var(--ink);
}

.street-card.slept {
  border: 1px dashed var(--dim);
}

.street-card:disabled {
  opacity: 1;
}

.street-card[aria-pressed="true"] {
  box-shadow: 0 0 0 3px #b884f0;
}

.turn {
  display: grid;
  justify-items: center;
  gap: 0.2rem;
  width: 2.9rem;
  font-size: 0.8rem;
}

.turn b {
  font: italic 1.15rem/1.1 var(--font-heading);
}

.turn svg {
  width: 1.6rem;
  height: 1.6rem;
}

.lesson {
  display: grid;
  grid-template-rows: 1fr auto;
  grid-auto-flow: column;
  gap: 0;
  justify-items: center;
  height: 7.4rem;
}

.tally {
  grid-area: 2 / 1 / 3 / 3;
  font-size: 0.8rem;
  font-weight: 600;
}

.lesson:not(.peeked) .tally {
  grid-column: 1;
  color: var(--dim);
}

.lesson.slept .tally {
  grid-column: 1 / 3;
}

.lesson.slept.peeked .tally {
  grid-column: 1 / 4;
}

.missed {
  width: min-content;
  margin-left: 0.6rem;
  color: inherit;
  font-size: 0.75rem;
  font-style: italic;
  line-height: 1.2;
  white-space: normal;
}

.sketch {
  width: 8.75rem;
}

.chosen {
  grid-area: chosen;
  z-index: 1;
  display: none;
  align-self: start;
  padding-top: 0.15rem;
  border-radius: 8px;
  background: #211e40;
  box-shadow: 0 0 0 2px #b884f0;
  font-size: 0.75rem;
  text-align: center;
}

.chosen:has(.sketch) {
  background: var(--cream);
  color: var(--ink);
}

.chosen > :last-child {
  align-content: center;
  width: 100%;
  aspect-ratio: 8 / 5;
}

/* A message keeps to the map's half of the screen, since the buttons are under the picture. */
.toasts {
  max-width: calc(50vw - 1.5rem);
  overflow-wrap: anywhere;
}

@keyframes deal {
  from { opacity: 0; translate: 0 0.6rem; }
}

@media (prefers-reduced-motion: reduce) {
  .street-card { animation: none; }
}

@media (hover: none) {
  .welcome kbd { display: none; }
}

/* On a narrow screen the map goes under the picture, and the buttons stay within a thumb's reach. */
@media (max-width: 46rem), (max-height: 32rem) {
  main {
    /* The widest that leaves room for the buttons, and for the note and the cards as well. */
    --with-buttons: calc((100dvh - 5.5rem) * 2 / 3 + 1rem);
    --with-cards: calc((100dvh - 17rem) * 2 / 3);

    grid-template: "picture" "map" "note" "diary" 1fr "header" "controls" / minmax(0, 1fr);
    gap: 0.4rem;
    width: min(100%, max(clamp(20rem, var(--with-buttons), 24rem), var(--with-cards)));
    min-height: 100dvh;
    padding: 0.4rem 0.5rem 0;
  }

  main:has(.welcome) {
    grid-template: "header" "picture" "map" "note" "diary" 1fr "controls" / minmax(0, 1fr);
  }

  /* During a ride, the header is just Mute. That and the chosen glimpse go beside the picture. */
  main.under-way {
    grid-template:
      "picture header" 2.75rem "picture chosen" "map map" "note note" "diary diary" 1fr
      "controls controls" / minmax(0, 1fr) 5.5rem;
  }

  .under-way :is(hgroup, .nights, .share) { display: none; }
  .under-way > header { justify-content: center; }
  .under-way .picture figcaption { padding: 1rem 0.4rem 0.3rem; font-size: 0.8rem; }
  .chosen { display: grid; }

  h1 { font-size: 1.5rem; }
  main > header { column-gap: 0; }
  hgroup { flex: 1; }
  hgroup p { font-size: 0.8rem; line-height: 1.25; }
  .nights { order: 1; flex-basis: 100%; max-width: none; }
  .nights .stars { gap: 0; }

  .picture figcaption { font-size: 0.95rem; }
  .picture h2 { font-size: 1.3rem; }
  .paused { inset: 0.4rem 0.4rem auto auto; padding-inline: 0.5rem; font-size: 0.8rem; }
  .note { min-height: 2.4rem; font-size: 0.85rem; }
  .under-way .note { font-size: 0.8rem; }
  .note > p { margin: 0; }
  .note button { flex-direction: column; gap: 0; padding: 0.2rem; font-size: 0.75rem; }

  /* After a nap the note can be a sentence longer, and needs the room once the crayon is put away. */
  main:has(.slept) .note button:disabled { display: none; }

  .controls {
    position: sticky;
    bottom: 0;
    z-index: 1;
    gap: 0.4rem;
    margin-inline: -0.5rem;
    padding: 0.4rem 0.5rem;
    background: var(--night);
  }

  .toasts { --toasts-inset: auto 0.5rem 4.25rem auto; max-width: calc(100vw - 1rem); }

  .controls button { padding-inline: 0.5rem; font-size: 0.95rem; white-space: nowrap; }
  .controls button.ghost { flex: 0 0 auto; }

  .cards { align-content: start; gap: 0.3rem; }
  .street-card { height: 4.4rem; padding: 0.1rem 0.2rem; }
  .lesson { height: 5.6rem; }
  .turn { gap: 0; width: 2.5rem; font-size: 0.7rem; }
  .turn svg { width: 1.3rem; height: 1.3rem; }
  .sketch { width: 6.4rem; }
  .tally { font-size: 0.7rem; }
}

/* The practice drive's sky gives up some width, to be in view with its map and the title. */
@media (max-width: 46rem) and (orientation: portrait) {
  main:has(.welcome) .picture {
    justify-self: center;
    width: clamp(70%, (100dvh - 12rem) * 4 / 3 - 100%, 100%);
  }

  main:has(.welcome) figcaption { padding: 1rem 0.4rem 0.3rem; font-size: 0.8rem; }
}

/* Once the ride begins, the picture and the map share the height that's left by the buttons and the
   longest note, so the map holds still as the note changes. Both are 4 by 3, and --widths is their
   widths added up. They shrink together, but the map keeps 240px, and the picture 13rem if it can. */
@media (max-width: 46rem) and (orientation: portrait) {
  main {
    --reserved: 9.6rem;
    --beside-picture: 0rem;
    --widths: calc((100dvh - var(--reserved)) * 4 / 3);
    --map: max(240px, min((var(--widths) + var(--beside-picture)) / 2, var(--widths) - 13rem));
  }

  main.under-way { --beside-picture: 5.9rem; }
  main:not(:has(.welcome)) .paper { justify-self: center; width: min(100%, var(--map)); }

  main:not(:has(.welcome)) .picture {
    container-type: inline-size;
    justify-self: center;
    width: clamp(10rem, var(--widths) - var(--map), 100%);
  }
}

/* The shortest phones give up some spacing too. */
@media (max-width: 46rem) and (max-height: 34rem) and (orientation: portrait) {
  main { --reserved: 7.85rem; row-gap: 0.25rem; padding-top: 0.25rem; }
  .under-way .note { font-size: 0.75rem; line-height: 1.25; }
  .verdict { row-gap: 0.1rem; font-size: 0.8rem; }
  .verdict svg { width: 1.1rem; height: 1.1rem; }
  .controls { padding-block: 0.25rem; }
  .controls button { min-height: 2.75rem; }
}

/* A small picture has smaller words. */
@container (max-width: 17rem) {
  .picture figcaption { padding: 1rem 0.4rem 0.3rem; font-size: 0.8rem; }
  .picture figcaption.outdoors { padding: 0.4rem 0.6rem 1rem; }
  .picture h2 { font-size: 1rem; }
}

/* A tall phone has room for Mute and the glimpse under the map, so the picture keeps its width. */
@media (max-width: 46rem) and (min-height: 49rem) {
  main.under-way {
    grid-template:
      "picture picture" "map map" "note chosen" "note header" "diary diary" 1fr
      "controls controls" / minmax(0, 1fr) 5.5rem;
  }
}

/* Held sideways, a phone has room for just the picture, the map and the buttons, so they go first. */
@media (max-height: 32rem) and (orientation: landscape) {
  main,
  main:has(.welcome) {
    grid-template:
      "picture map" "controls note" "diary diary" 1fr "header header"
      / minmax(0, 1fr) minmax(0, 1fr);
    width: min(100%, max(38rem, (100dvh - 4.5rem) * 8 / 3 + 1.4rem));
  }

  /* The map keeps its half of the screen. */
  main.under-way {
    grid-template:
      "picture header map" 2.75rem "picture chosen map" "controls controls map" "note note map"
      "diary diary diary" 1fr / minmax(0, 1fr) 5.5rem calc(50% - 0.2rem);
  }

  .controls { position: relative; align-self: start; margin: 0; padding: 0; background: none; }
  .toasts { max-width: calc(50vw - 1rem); }
}

/* A ride's four buttons squeeze up before they wrap. Pause is as wide as Drive on, so that a skip
   which ends a pause doesn't move Settle down under her finger. */
.under-way .controls {
  flex-wrap: wrap;
}

@container (max-width: 33rem) {
  .under-way .controls button { gap: 0.3rem; padding-inline: 0.5rem; font-size: 0.95rem; }
  .under-way .controls button.ghost { flex: 0 0 6.25rem; }
}

@container (max-width: 27rem) {
  .under-way .controls button { padding-inline: 0.3rem; font-size: 0.9rem; }
  .under-way .controls button.skip { min-width: 3rem; }
  .under-way .controls button.ghost { flex-basis: 4.25rem; }
  .under-way .controls button svg { display: none; }
}

@container (max-width: 22rem) {
  .controls button svg { display: none; }
}
