@import "stet/look";
@palette { color: #4cc3ee; gray: cool }

:root {
  color-scheme: dark;
  --radius: 8px;
  --rooms: #6fd3ff;
  --tanks: #ffc04d;
  --space: #ff5f73;
  --mended: #5df2b0;
  --alarm: #ffe14d;
  --dim: #9db0c9;
  --glass: rgb(7 11 22 / 0.78);
  --edge: rgb(140 180 255 / 0.16);
}

html, body { height: 100%; overflow: hidden; background: #02030a; }
main { font-variant-numeric: tabular-nums; user-select: none; }
canvas { position: fixed; inset: 0; width: 100%; height: 100%; touch-action: none; outline: none; }
canvas.aiming { cursor: pointer; }

/* The station is fitted between the bars, so their heights mustn't depend on what they say. They
   let touches through to it, except on their controls. */
.top, .bottom {
  position: fixed;
  inset-inline: 0;
  display: grid;
  align-items: center;
  gap: 6px 24px;
  padding: 10px 18px;
  pointer-events: none;
}
.top button, .bottom button { pointer-events: auto; }

.top {
  top: 0;
  grid-template-columns: 1fr minmax(300px, 420px) 1fr;
  background: linear-gradient(rgb(2 3 10 / 0.85), transparent);
}
.top h1 {
  margin: 0;
  font-size: 15px;
  font-weight: 600;
  letter-spacing: 0.03em;
  white-space: nowrap;
}
.top hgroup p { margin: 0; font-size: 12px; color: var(--dim); }
.top nav { display: flex; justify-content: end; gap: 4px; }

.ledger .bar { display: flex; height: 7px; overflow: hidden; border-radius: 4px; }
.ledger .rooms { --part: var(--rooms); }
.ledger .tanks { --part: var(--tanks); }
.ledger .space { --part: var(--space); }
.ledger .bar span { background: var(--part); }
.ledger dl { display: flex; justify-content: space-between; margin: 5px 0 0; font-size: 13px; }
.ledger dl div { display: flex; gap: 5px; }
.ledger dt { color: var(--dim); font-weight: 400; }
.ledger dd { margin: 0; color: var(--part, var(--dim)); font-weight: 600; }

.gauges {
  position: fixed;
  inset: 0;
  margin: 0;
  padding: 0;
  overflow: hidden;
  list-style: none;
  pointer-events: none;
}
.gauges li {
  position: absolute;
  display: grid;
  margin: 0;
  translate: -50% -50%;
  font-size: 11px;
  line-height: 14px;
  text-align: center;
  white-space: nowrap;
  color: #d6e6f7;
  text-shadow: 0 0 3px #000, 0 0 6px #000, 0 1px 1px #000;
}
.gauges b {
  font-size: 9.5px;
  font-weight: 600;
  letter-spacing: 0.12em;
  text-transform: uppercase;
  opacity: 0.75;
}
.gauges small { font-size: 9px; color: inherit; opacity: 0.7; }
.gauges .chosen b { opacity: 1; color: #fff; }
.gauges .marked b { opacity: 1; color: var(--alarm); }
.gauges .marked i { position: absolute; bottom: 100%; left: calc(50% - 7px); }
.gauges .marked svg { display: block; width: 14px; height: 14px; filter: drop-shadow(0 0 2px #000); }
.gauges .falling span { color: #ffcf8a; }
.gauges .falling span::before { content: "▾"; margin-right: 2px; }

/* In the smallest window, a room has 40 by 35 pixels for its sign, its name and its pressure. */
.gauges.cramped li { line-height: 1; }
.gauges.cramped b { letter-spacing: 0; }
.gauges.cramped i { left: calc(50% - 5.5px); }
.gauges.cramped svg { width: 11px; height: 11px; }

/* The first row has room for any hint but a hatch's advice. The hint's margin keeps it from adding
   to that, so a longer one rises out of the bar. */
.bottom {
  bottom: 0;
  grid-template-columns: 1fr minmax(0, auto) 1fr;
  grid-template-rows: minmax(calc(2lh + 18px), auto);
  align-items: end;
  font-size: 13px;
}
.restore, .progress, .hint, .room {
  margin: 0;
  border: 1px solid var(--edge);
  border-radius: 12px;
  background: var(--glass);
}
.overall { display: flex; align-items: end; gap: 6px; }
.restore { display: flex; padding: 3px; }
.progress {
  display: flex;
  align-items: center;
  gap: 10px;
  padding: 8px 14px;
  white-space: nowrap;
}
.progress.stormy { display: grid; gap: 0; padding-block: 6px; line-height: 1.25; }
.wave strong { margin-left: 6px; color: var(--alarm); }
.leaks { display: flex; gap: 5px; }
.leaks i { width: 9px; height: 9px; border: 1.5px solid var(--space); border-radius: 50%; }
.leaks i.patched {
  border-color: var(--mended);
  background: var(--mended);
  box-shadow: 0 0 8px var(--mended);
}
.hint { margin-top: -100vh; padding: 8px 16px; text-align: center; }
.room {
  justify-self: end;
  display: flex;
  align-items: center;
  gap: 4px;
  padding: 3px 3px 3px 14px;
}
.room h2 { margin: 0 8px 0 0; overflow: hidden; font-size: 13px; text-overflow: ellipsis; }
.bottom button { flex: none; white-space: nowrap; }
.hint span { color: var(--dim); }
.top button[aria-pressed="true"], .bottom button[aria-pressed="true"] {
  color: #1b1200;
  background: var(--tanks);
}

/* A pile of toasts would hide a room, so the newest takes the place of the hint. A hatch's advice
   is a warning, and shows beside that. */
.toasts {
  --toasts-inset: auto 0 10px 0;
  width: fit-content;
  max-width: min(620px, 100vw - 12px);
  margin-inline: auto;
  pointer-events: none;
}
.toast {
  width: auto;
  padding: 8px 16px;
  border: 1px solid var(--tanks);
  border-radius: 12px;
  background: #0b1020;
  font-size: 13px;
  pointer-events: none;
}
.toast[data-kind="success"] { border-color: var(--mended); }
.toast:not([data-kind="warning"]):has(~ .toast:not([data-kind="warning"])) { display: none; }

/* A hatch's message only has a button so that messages.stet can take it down early. Touches go
   through toasts to the station, so the button is hidden, with the key that would get to it. */
.toast button, .toast kbd { display: none; }

/* A toast hides the hint, unless that has another hatch's advice. Toasts would lie over a dialog,
   so they're hidden for the help, the question and a storm's ending. Only that ending lists the
   waves, so .waves stands for its dialog. An ordinary score leaves its last patch's toast showing. */
main:has(.toast) .hint:not(.foremost),
main:has(.foremost, .help, .question, .waves) .toasts { visibility: hidden; }

dialog { border: 1px solid var(--edge); background: rgb(9 14 28 / 0.94); user-select: text; }
dialog::backdrop { background: rgb(2 3 10 / 0.35); backdrop-filter: none; }
dialog footer {
  display: flex;
  flex-wrap: wrap;
  justify-content: center;
  gap: 8px;
  margin-top: 18px;
}
.score, .question { text-align: center; }
.score p { margin: 6px 0; }
.score .figure { font-size: 48px; font-weight: 700; line-height: 1.2; color: var(--mended); }
.waves {
  display: flex;
  flex-wrap: wrap;
  justify-content: space-evenly;
  gap: 4px 8px;
  margin: 12px 0 0;
  font-size: 13px;
}
.waves dt { color: var(--dim); font-weight: 400; }
.waves dd { margin: 0; color: var(--space); font-weight: 600; }
.help { width: min(600px, 100vw - 24px); max-width: none; }
.help h2 { outline: none; }
.help li { margin-block: 6px; color: var(--dim); }
.help li b { color: #fff; }

.no-gpu { position: fixed; inset: 45% 0 auto; text-align: center; }

/* A long toast doesn't fit beside the room's controls, so it goes above them. */
@media (max-width: 1400px) {
  .toasts { --toasts-inset: auto 0 48px 0; }
}

@media (max-width: 1100px) {
  .bottom { grid-template: calc(1lh + 10px) / auto 1fr; gap: 4px; padding: 6px; font-size: 12px; }
  .hint { grid-area: 1 / 1 / 2 / 3; justify-self: center; padding: 4px 12px; }
  .progress.stormy { padding-block: 1px; }
}

/* At these widths, the menu's words would crowd the title. */
@media (max-width: 780px), (900px < width <= 1100px) {
  .top nav .wide-only { display: none; }
}

/* At these, the orders only fit with their icons above their words. */
@media (max-width: 780px), (1100px < width <= 1240px) {
  .bottom button {
    flex-direction: column;
    gap: 1px;
    min-width: 42px;
    padding: 0 4px;
    font-size: 11px;
    line-height: 1;
  }
  .bottom button svg { width: 14px; height: 14px; }
  .room { gap: 0; padding-left: 8px; }
  .room h2 { margin-right: 4px; font-size: 12px; }
}

@media (max-width: 900px) {
  .top { grid-template-columns: 1fr auto; padding: 6px 12px; }
  .top h1 { font-size: 13px; }
  .top hgroup { display: flex; flex-wrap: wrap; align-items: baseline; gap: 0 10px; }
  .ledger { grid-area: 2 / 1 / 3 / 3; }
}

@media (max-width: 620px) {
  .top { padding-bottom: 28px; background: linear-gradient(rgb(2 3 10 / 0.88) 88%, transparent); }
  .top { column-gap: 4px; }
  .top hgroup { display: block; }
  .bottom { grid-template: calc(2lh + 10px) / auto minmax(0, 1fr); }
  .progress {
    position: fixed;
    top: 76px;
    left: 6px;
    padding: 2px 8px;
    border: 0;
    background: none;
  }
  .progress.stormy { display: flex; top: 81px; gap: 10px; padding-block: 0; }
  .room { max-width: 100%; }

  /* Viewport.is_cramped allows for these sizes. */
  .gauges li { font-size: 10px; line-height: 12px; }
  .gauges b { font-size: 8px; }
}

@media (max-width: 355px) {
  .top h1 { font-size: 12px; letter-spacing: 0; }
  .top nav { gap: 0; }
}
