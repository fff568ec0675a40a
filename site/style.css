@import "stet/look";

@palette { color: #2360c4; gray: warm; buttons: ink }

:root {
  --font-size: 15px;
  --radius: 8px;
  --gutter: 0.85rem;
  --asphalt: #26282b;
  --road-paint: #ffcb3d;
  --paper: #f4f2ec;
  --panel: #fff;
  --excellent: #17716d;
  --sealbury: #2360c4;
  --worstead: #8d3468;
  --grass: #e9ebd8;
  --park: #d3e2bb;
  --bank: #d5e2dc;
  --river: #aed0e3;
  --tree: #b5cc9c;
  --slate-roof: #cfc5b4;
  --tile-roof: #d3b9a5;
  --map-ink: #555b50;
  --snow-color: #f7fafd;
  --curb: #fff;
}

@media (prefers-color-scheme: dark) {
  :root {
    --paper: #151615;
    --panel: #1f201f;
    --excellent: #1f8a85;
    --sealbury: #7fb0ff;
    --worstead: #ee93c6;
    --grass: #222a25;
    --park: #28382b;
    --bank: #243539;
    --river: #27475c;
    --tree: #35503a;
    --slate-roof: #454743;
    --tile-roof: #51473f;
    --map-ink: #b4bcb0;
    --snow-color: #3a4550;
    --curb: #101312;
  }
}

html, body { background: var(--paper); }
h1, h2, h3, p { margin: 0; }

/* A grade has one color everywhere, and a treatment has the color of the grade that it suits. */
.grade-excellent { --grade: var(--excellent); --on-grade: #fff; }
.grade-good, .work-seal { --grade: #6cbfa0; --on-grade: #10281f; }
.grade-fair, .work-overlay { --grade: #f2c94c; --on-grade: #332800; }
.grade-poor, .work-repave { --grade: #ef8634; --on-grade: #301600; }
.grade-failed, .work-rebuild { --grade: #c22f35; --on-grade: #fff; }

.town-upkeep { --town: var(--sealbury); }
.town-worst_first { --town: var(--worstead); }

main {
  display: grid;
  grid-template:
    "towns  hearing"
    "key    hearing"
    "trends hearing" 1fr
    "papers papers" / minmax(0, 1fr) 24rem;
  gap: var(--gutter);
  max-width: 102.5rem;
  margin: auto;
  padding: var(--gutter) 1.25rem 1.25rem;
}

.panel {
  min-width: 0;
  padding: 0.85rem;
  border: 1px solid var(--border);
  border-radius: var(--radius);
  background: var(--panel);
}

/* In their usual corner, the notices would cover the hearing's Adopt button and take its next press. */
@media (min-width: 1081px) {
  .toasts { --toasts-inset: auto auto 1rem 1rem; }
}

@media (max-width: 1080px) {
  main { grid-template: "towns" "key" "hearing" "trends" "papers" / minmax(0, 1fr); }
}

@media (max-width: 640px) {
  :root { --gutter: 0.5rem; }
  main { padding-inline: 0.5rem; }
}

@media (prefers-reduced-motion: reduce) {
  * { animation: none !important; transition: none !important; }
}
