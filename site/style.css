/* First comes the look of each part, and then the layout of each kind of screen. */
@import "stet/look";

@palette { color: #8d7be0 }

:root {
  --radius: 12px;
  --font-heading: "Iowan Old Style", "Palatino Linotype", Georgia, "Liberation Serif", serif;
  --night: #100e22;
  --cream: #f7efdc;
  --gold: #f3c969;
  --dim: #b3add0;
  --ink: #35303f;
}

body {
  min-height: 100dvh;
  background: radial-gradient(120% 70% at 50% 0, #232050, var(--night)) var(--night);
  color: var(--cream);
}

main {
  --button-height: 3rem;

  display: grid;
  margin: 0 auto;
  background: none;
  outline: none;
}

main > header {
  grid-area: header;
  display: flex;
  flex-wrap: wrap;
  align-items: center;
  gap: 0.25rem 1rem;
}

hgroup {
  margin-right: auto;
}

hgroup p {
  margin: 0;
  color: var(--dim);
  font-size: 0.9rem;
}

h1 {
  font-size: 1.9rem;
  font-style: italic;
  font-weight: 400;
}

.nights,
.tools {
  display: flex;
  gap: 0.25rem;
}

/* The nights squeeze up before they take a line of their own. */
.nights {
  flex: 1 1 25rem;
  gap: 0;
  max-width: 35rem;
}

.nights button {
  display: grid;
  flex: 1;
  gap: 0.1rem;
  justify-items: center;
  padding: 0.25rem 0;
  color: var(--dim);
  font-size: 0.85rem;
}

.nights button[aria-pressed="true"] {
  background: #ffffff1c;
  color: var(--cream);
}

.stars {
  display: flex;
  gap: 0.1rem;
}

.stars svg {
  width: 0.7rem;
  height: 0.7rem;
  color: #7a74a0;
}

.stars svg.earned {
  color: var(--gold);
  fill: currentColor;
}

.verdict {
  flex: 1;
  flex-wrap: wrap;
  justify-content: space-between;
  gap: 0.25rem 0.75rem;
  margin: 0;
  padding: 0;
  font-size: 0.9rem;
}

.verdict li {
  display: flex;
  align-items: center;
  gap: 0.35rem;
  margin: 0;
}

.verdict li.earned {
  color: var(--cream);
}

.verdict svg {
  width: 1.3rem;
  height: 1.3rem;
}

canvas {
  display: block;
  width: 100%;
  height: auto;
}

.picture {
  grid-area: picture;
  position: relative;
  overflow: hidden;
  margin: 0;
  border-radius: 18px;
  box-shadow: 0 0 0 1px #ffffff1c, 0 12px 40px #0008;
}

.picture figcaption {
  position: absolute;
  inset: auto 0 0;
  margin: 0;
  padding: 1.6rem 1rem 0.6rem;
  background: linear-gradient(#07061400, #070614d8 65%);
  color: var(--cream);
  font: italic 1.1rem/1.25 var(--font-heading);
  text-align: center;
  text-shadow: 0 1px 4px #000;
  text-wrap: balance;
}

.paused {
  position: absolute;
  inset: 0.75rem 0.75rem auto auto;
  padding: 0.2rem 0.9rem;
  border-radius: 1rem;
  background: #070614c0;
  font: italic 1.1rem var(--font-heading);
}

/* At our house, the ending's words go in the sky, clear of the garden path. */
.picture figcaption.outdoors {
  inset: 0 0 auto;
  padding: 0.8rem 1.1rem 2rem;
  background: linear-gradient(#070614b0, #07061400);
  text-align: left;
}

.picture .outdoors h2 + p {
  max-width: 55%;
  margin-top: 0.2rem;
}

.picture h2 {
  color: var(--gold);
  font: inherit;
  font-size: 1.6rem;
}

.paper {
  grid-area: map;
  position: relative;
  align-self: start;
  border-radius: 4px;

  /* The two gradients are the creases from being folded in her pocket. */
  background:
    linear-gradient(90deg, #0000 46%, #0000000b 50%, #fff3 50%, #0000 53%),
    linear-gradient(#0000 46%, #0000000b 50%, #fff3 50%, #0000 53%),
    var(--cream);
  box-shadow: inset 0 0 50px #b08a4a38, 0 12px 40px #0008;
}

.paper .marks {
  position: absolute;
  inset: 0;
}

.paper.drawable {
  cursor: crosshair;
  touch-action: manipulation;
  -webkit-tap-highlight-color: transparent;
  user-select: none;
}

.note {
  grid-area: note;
  position: relative;
  display: flex;
  align-items: center;
  gap: 0.5rem;
  color: var(--dim);
  font-size: 0.95rem;
  line-height: 1.3;
}

.note p {
  flex: 1;
}

.controls {
  grid-area: controls;
  container: buttons / inline-size;
  position: relative;
  display: flex;
  align-items: center;
  gap: 0.6rem;
}

.controls button {
  flex: 1 1 auto;
  min-height: var(--button-height);
  font-size: 1.05rem;
  touch-action: manipulation;
}

.controls button.primary {
  border-color: var(--gold);
  background: var(--gold);
  color: #2a2008;
}

.controls button.ghost {
  flex: 0 0 7.5rem;
}

.controls button.skip {
  flex: 0 0 auto;
}

.controls input {
  flex: 4 1 0;
  min-width: 0;
  accent-color: var(--gold);
}

.controls small {
  color: inherit;
  font-weight: 400;
}

/* A ride's four buttons squeeze up before they wrap. Pause is as wide as Drive on, so that a skip
   which ends a pause doesn't move Settle down under her finger. */
.during-ride .controls {
  flex-wrap: wrap;
}

@container buttons (width <= 33rem) {
  .during-ride .controls button { gap: 0.3rem; padding-inline: 0.5rem; font-size: 0.95rem; }
  .during-ride .controls button.ghost { flex: 0 0 6.25rem; }
}

@container buttons (width <= 27rem) {
  .during-ride .controls button { padding-inline: 0.3rem; font-size: 0.9rem; }
  .during-ride .controls button.skip { min-width: 3rem; }
  .during-ride .controls button.ghost { flex-basis: 4.25rem; }
  .during-ride .controls button svg { display: none; }
}

@container buttons (width <= 22rem) {
  .controls button svg { display: none; }
}

.stillness {
  flex: 1;
}

.stillness progress {
  width: 100%;
}

.note small {
  font-size: 0.8rem;
}

.note b,
.moral p {
  color: var(--cream);
}

.welcome {
  grid-area: diary;
  display: grid;
  grid-template-columns: repeat(auto-fit, minmax(16rem, 1fr));
  gap: 0.75rem 2rem;
  margin: 0;
  padding: 0.5rem 0;
  color: var(--dim);
  font-size: 0.95rem;
  list-style: none;
}

.welcome li {
  margin: 0;
}

.welcome h2 {
  display: flex;
  align-items: center;
  gap: 0.5rem;
  margin-bottom: 0.25rem;
  color: var(--gold);
  font-size: 1.3rem;
  font-style: italic;
  font-weight: 400;
}

.welcome kbd {
  font: 0.75rem var(--font-sans);
}

/* One card for each street of the ride. */
.cards {
  grid-area: diary;
  display: flex;
  flex-wrap: wrap;
  align-items: stretch;
  gap: 0.5rem;
  margin: 0;
  padding: 0.25rem 0;
  list-style: none;
}

.cards li {
  display: flex;
  margin: 0;
}

.street-card {
  display: flex;
  align-items: center;
  gap: 0.25rem;
  height: 6.25rem;
  padding: 0.25rem 0.4rem;
  border: 1px solid #ffffff20;
  border-radius: 8px;
  background: #211e40;
  color: var(--cream);
  font-weight: 400;
  animation: deal 0.35s ease-out;
}

.street-card.peeked {
  background: var(--cream);
  color: var(--ink);
}

.street-card.slept {
  border: 1px dashed var(--dim);
}

.street-card:disabled {
  opacity: 1;
}

.street-card[aria-pressed="true"] {
  box-shadow: 0 0 0 3px #b884f0;
}

.turn {
  display: grid;
  justify-items: center;
  gap: 0.2rem;
  width: 2.9rem;
  font-size: 0.8rem;
}

.turn b {
  font: italic 1.15rem/1.1 var(--font-heading);
}

.turn svg {
  width: 1.6rem;
  height: 1.6rem;
}

.lesson {
  display: grid;
  grid-template-rows: 1fr auto;
  grid-auto-flow: column;
  gap: 0;
  justify-items: center;
  height: 7.4rem;
}

.tally {
  grid-area: 2 / 1 / 3 / 3;
  font-size: 0.8rem;
  font-weight: 600;
}

.lesson:not(.peeked) .tally {
  grid-column: 1;
  color: var(--dim);
}

.lesson.slept .tally {
  grid-column: 1 / 3;
}

.lesson.slept.peeked .tally {
  grid-column: 1 / 4;
}

.missed {
  width: min-content;
  margin-left: 0.6rem;
  color: inherit;
  font-size: 0.75rem;
  font-style: italic;
  line-height: 1.2;
  white-space: normal;
}

.sketch {
  width: 8.75rem;
}

.chosen {
  grid-area: chosen;
  z-index: 1;
  display: grid;
  align-self: start;
  padding-top: 0.15rem;
  border-radius: 8px;
  background: #211e40;
  box-shadow: 0 0 0 2px #b884f0;
  font-size: 0.75rem;
  text-align: center;
}

.chosen:has(.sketch) {
  background: var(--cream);
  color: var(--ink);
}

.chosen > :last-child {
  align-content: center;
  width: 100%;
  aspect-ratio: 8 / 5;
}

.toasts {
  overflow-wrap: anywhere;
}

@keyframes deal {
  from { opacity: 0; translate: 0 0.6rem; }
}

@media (prefers-reduced-motion: reduce) {
  .street-card { animation: none; }
}

@media (hover: none) {
  .welcome kbd { display: none; }
}

/* ---- The layout ----

   A screen is wide, stacked or sideways, and never two of those. Each has one block below, with its
   grids and all of its widths. <main> has the class before-ride, during-ride or after-ride.

   Widths are all worked out in one way. The picture and the map are 4 by 3, and should be as large
   as they can be with everything in view. So a screen sets --reserved to the height that other
   things need, and --room is the width that goes with the rest of the height. Side by side, each
   can be that wide. Stacked, they share it. */
main,
.picture,
.paper {
  --room: calc((100dvh - var(--reserved)) * 4 / 3);
}

/* Wide: the picture and the map are side by side, with the title above and the cards below. */
@media (width > 46rem) and (height > 32rem) {
  main {
    --reserved: 17rem; /* The title, the buttons and a row of cards. */

    grid-template:
      "header header" auto
      "picture map" auto
      "controls note" minmax(var(--button-height), auto)
      "diary diary" auto
      / minmax(0, 1fr) minmax(0, 1fr);
    gap: 0.75rem 1.25rem;
    width: min(100%, max(60rem, 2 * var(--room)));
    padding: 0.75rem 1.25rem;
  }

  /* The cards are in view, so the chosen one needs no copy. */
  .chosen { display: none; }

  /* A message keeps to the map's half of the screen, since the buttons are under the picture. */
  .toasts { max-width: calc(50vw - 1.5rem); }
}

/* Stacked and sideways screens share these smaller parts. Nothing here sets a grid, or the width of
   the picture or the map. */
@media (width <= 46rem), (height <= 32rem) {
  main {
    --row-gap: 0.4rem;
    --column-gap: 0.4rem;
    --margin: 0.5rem;
    --glimpse-column: 5.5rem; /* During a ride, this has Mute and the chosen glimpse. */

    gap: var(--row-gap) var(--column-gap);
    min-height: 100dvh;
    padding: var(--row-gap) var(--margin) 0;
  }

  h1 { font-size: 1.5rem; }
  main > header { column-gap: 0; }
  hgroup { flex: 1; }
  hgroup p { font-size: 0.8rem; line-height: 1.25; }
  .nights { order: 1; flex-basis: 100%; max-width: none; }
  .nights .stars { gap: 0; }

  /* During a ride, the header is just Mute. */
  .during-ride :is(hgroup, .nights, .share) { display: none; }
  .during-ride > header { justify-content: center; }

  /* Setting --small-caption to 1 takes this much off the caption's padding and its type. */
  .picture figcaption {
    --small-caption: 0;

    padding:
      calc(1.6rem - 0.6rem * var(--small-caption))
      calc(1rem - 0.6rem * var(--small-caption))
      calc(0.6rem - 0.3rem * var(--small-caption));
    font-size: calc(0.95rem - 0.15rem * var(--small-caption));
  }

  .during-ride .picture figcaption { --small-caption: 1; }
  .picture h2 { font-size: 1.3rem; }
  .paused { inset: 0.4rem 0.4rem auto auto; padding-inline: 0.5rem; font-size: 0.8rem; }

  .note { min-height: 2.4rem; font-size: 0.85rem; }
  .during-ride .note { font-size: 0.8rem; }
  .note > p { margin: 0; }
  .note button { flex-direction: column; gap: 0; padding: 0.2rem; font-size: 0.75rem; }

  /* After a nap the note can be a sentence longer, and needs the room once the crayon is put away. */
  main:has(.slept) .note button:disabled { display: none; }

  .controls { z-index: 1; gap: 0.4rem; }
  .controls button { padding-inline: 0.5rem; font-size: 0.95rem; white-space: nowrap; }
  .controls button.ghost { flex: 0 0 auto; }

  .cards { align-content: start; gap: 0.3rem; }
  .street-card { height: 4.4rem; padding: 0.1rem 0.2rem; }
  .lesson { height: 5.6rem; }
  .turn { gap: 0; width: 2.5rem; font-size: 0.7rem; }
  .turn svg { width: 1.3rem; height: 1.3rem; }
  .sketch { width: 6.4rem; }
  .tally { font-size: 0.7rem; }

  /* A message stays above a row of buttons at the bottom of the screen. */
  .toasts { --toasts-inset: auto var(--margin) 4.25rem auto; }
}

/* Stacked: on an upright phone, or in a narrow window that's too tall to count as sideways, the map
   goes under the picture, and the buttons stay within a thumb's reach. */
@media (width <= 46rem) and (orientation: portrait), (width <= 46rem) and (height > 32rem) {
  main {
    --reserved: 5.5rem; /* The buttons and the gaps. */

    width: min(100%, clamp(20rem, var(--room) / 2 + 2 * var(--margin), 24rem));
  }

  .before-ride {
    grid-template: "header" "picture" "map" "note" "diary" 1fr "controls" / minmax(0, 1fr);
  }

  .during-ride {
    grid-template:
      "picture header" 2.75rem "picture chosen" "map map" "note note" "diary diary" 1fr
      "controls controls" / minmax(0, 1fr) var(--glimpse-column);
  }

  .after-ride {
    grid-template: "picture" "map" "note" "diary" 1fr "header" "controls" / minmax(0, 1fr);
  }

  .controls {
    position: sticky;
    bottom: 0;
    margin-inline: calc(-1 * var(--margin));
    padding: var(--row-gap) var(--margin);
    background: var(--night);
  }

  .toasts { max-width: calc(100vw - 2 * var(--margin)); }

  /* In a narrow window, the picture and the map fill their places. On an upright phone, the map
     takes its share of the room, and the picture gets the rest. */
  @media (orientation: portrait) {
    .picture,
    .paper { justify-self: center; }

    .paper { width: min(100%, var(--map-width)); }
    .picture { width: clamp(var(--least-picture), var(--room) - var(--map-width), 100%); }

    /* The practice drive's sky gives way, to be in view with all of its map and the title. */
    .before-ride :is(.picture, .paper) {
      --reserved: 12rem; /* The title, the nights and the button. */
      --map-width: 100%;
      --least-picture: 70%;
    }

    .before-ride .picture figcaption { --small-caption: 1; }

    /* Once the ride begins, they shrink together. The map keeps 240px, and the picture 13rem if it
       can. The longest note always has room, so the map holds still as the note changes. */
    :is(.during-ride, .after-ride) :is(.picture, .paper) {
      /* There's a gap above the picture, the map and the note, and one on each side of the buttons. */
      --reserved: calc(var(--longest-note) + var(--button-height) + 5 * var(--row-gap));
      --even-share: calc((var(--room) + var(--beside-picture)) / 2);
      --map-width: max(240px, min(var(--even-share), var(--room) - 13rem));
      --least-picture: 10rem;
    }

    main { --longest-note: 4.6rem; } /* Four lines, and a little to spare. */
    .during-ride { --beside-picture: calc(var(--glimpse-column) + var(--column-gap)); }
    .after-ride { --beside-picture: 0rem; }

    /* A small picture has smaller words at the ending and in the replay too. */
    .after-ride .picture { container: picture / inline-size; }

    @container picture (width <= 17rem) {
      .picture figcaption { --small-caption: 1; }
      .picture figcaption.outdoors { padding: 0.4rem 0.6rem 1rem; }
      .picture h2 { font-size: 1rem; }
    }

    /* A short phone has tighter spacing, and smaller words under the map. */
    @media (height <= 34rem) {
      main { --row-gap: 0.25rem; --button-height: 2.75rem; --longest-note: 3.85rem; }
      .during-ride .note { font-size: 0.75rem; line-height: 1.25; }
      .verdict { row-gap: 0.1rem; font-size: 0.8rem; }
      .verdict svg { width: 1.1rem; height: 1.1rem; }
    }

    /* A tall phone has room for Mute and the glimpse under the map, so the picture is as wide as
       the map. The page grows past 24rem only once the cards are in view as well. */
    @media (height >= 49rem) {
      main {
        --reserved: 17rem; /* The note, the cards and the buttons. */

        width: min(100%, max(24rem, var(--room) / 2));
      }

      .during-ride {
        grid-template:
          "picture picture" "map map" "note chosen" "note header" "diary diary" 1fr
          "controls controls" / minmax(0, 1fr) var(--glimpse-column);
      }
    }
  }
}

/* Sideways: a phone has room for just the picture, the map and the buttons, so they go first. */
@media (height <= 32rem) and (orientation: landscape) {
  main {
    --reserved: 4.5rem; /* The buttons and the gaps. */

    width: min(100%, max(38rem, 2 * var(--room) + var(--column-gap) + 2 * var(--margin)));
  }

  .before-ride,
  .after-ride {
    grid-template:
      "picture map" "controls note" "diary diary" 1fr "header header"
      / minmax(0, 1fr) minmax(0, 1fr);
  }

  /* The map keeps its half of the screen. */
  .during-ride {
    grid-template:
      "picture header map" 2.75rem "picture chosen map" "controls controls map" "note note map"
      "diary diary diary" 1fr
      / minmax(0, 1fr) var(--glimpse-column) calc((100% - var(--column-gap)) / 2);
  }

  .controls { align-self: start; }
  .toasts { max-width: calc(50vw - 2 * var(--margin)); }
}
