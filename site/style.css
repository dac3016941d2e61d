@import "stet/look";

@palette { color: #c8352a; gray: warm }

/* The page is the lid of the toy's box, so it has the same colors by day and by night. */
:root {
  color-scheme: light;
  --ink: #2a2233;
  --cream: #fff6df;
  --paper: #f3e4c0;
  --red: #c8352a;
  --gold: #f4b92e;
  --navy: #17384a;
  --font-heading: Rockwell, Georgia, "Times New Roman", serif;
  --font-sans: Georgia, "Times New Roman", serif;
}

body {
  min-height: 100dvh;
  background: radial-gradient(circle at 50% 30%, #22536a, var(--navy) 75%) fixed var(--navy);
  color: var(--ink);
}

/* The width follows the window's height, so that the toy and its controls show together. */
main {
  display: grid;
  gap: 10px;
  align-content: center;
  min-height: 100dvh;
  width: min(100%, max(62rem, (100dvh - 280px) * 2.74));
  margin: 0 auto;
  padding: 8px 16px;
}

.masthead {
  display: flex;
  flex-wrap: wrap;
  align-items: center;
  justify-content: space-between;
  gap: 8px 24px;
  color: var(--cream);
}

h1 {
  margin: 0;
  color: var(--gold);
  font-size: 1.9rem;
  line-height: 1.1;
  text-shadow: 2px 2px 0 var(--red);

  i { font-size: 0.7em; font-weight: 400; color: var(--cream); text-shadow: none }

  small {
    margin-left: 6px;
    color: var(--cream);
    font-size: 0.8rem;
    letter-spacing: 0.18em;
    text-shadow: none;
    text-transform: uppercase;
    white-space: nowrap;
  }
}

.race-card {
  display: flex;
  gap: 6px;
  margin: 0;
  overflow: visible;
  border: 0;
  box-shadow: none;

  button {
    display: grid;
    place-content: center;
    justify-items: center;
    width: 40px;
    height: 44px;
    margin: 0;
    padding: 0;
    gap: 3px;
    box-shadow: none;
    border: 1px solid rgb(255 246 223 / 0.35);
    border-radius: 8px;
    color: var(--cream);
    font-size: 1.1rem;
    font-weight: 700;
    line-height: 1.2;
  }

  button:has(small) { flex: none; width: auto; padding: 0 3px }
  small { color: inherit; font-size: 0.65rem; font-weight: 400; line-height: 1 }
  button:hover { background: rgb(255 246 223 / 0.15) }
  button[aria-selected="true"] { background: var(--cream); color: var(--red) }
}

.toy {
  margin: 0;
  padding: 0;
  position: relative;
  overflow: hidden;
  border: 3px solid var(--ink);
  border-radius: 16px;
  background: var(--cream);
  box-shadow: 0 0 0 2px var(--gold), 0 10px 30px rgb(0 0 0 / 0.35);
}

.billing {
  display: flex;
  flex-wrap: wrap;
  align-items: baseline;
  gap: 0 16px;
  padding: 7px 16px;
  border-bottom: 2px solid var(--ink);

  h2 { margin: 0; color: var(--red); font-size: 1.2rem; white-space: pre-wrap; overflow-wrap: anywhere }
  p { margin: 0; color: var(--ink); font-size: 1rem }
}

#stage { display: block; width: 100%; cursor: crosshair; touch-action: pan-y }
.workshop #stage { touch-action: none; outline-offset: -3px }

.controls {
  display: grid;
  grid-template-columns: repeat(3, 1fr) 13rem;
  gap: 12px;
}

.dial {
  display: grid;
  grid-template-columns: auto 1fr auto;
  align-items: center;
  align-content: start;
  gap: 2px 10px;
  padding: 8px 14px;
  border: 2px solid var(--ink);
  border-radius: 12px;
  background: var(--cream);

  .reading, small { grid-column: 1 / -1 }
  .reading { display: flex; align-items: baseline; justify-content: space-between; margin: 0 }
  .reading span { font-size: 0.85rem; font-weight: 700; letter-spacing: 0.14em; text-transform: uppercase }
  .reading b { color: var(--red); font-family: var(--font-heading); font-size: 1.35rem }
  small { color: #5d5060; font-size: 0.9rem }
  input { width: 100%; min-width: 0; accent-color: var(--red) }

  button {
    width: 38px;
    height: 38px;
    padding: 0;
    border: 2px solid var(--ink);
    border-radius: 50%;
    background: var(--gold);
    color: var(--ink);
  }

  button:hover:enabled { background: #ffd466 }
}

.release {
  height: auto;
  min-height: 56px;
  border: 2px solid var(--ink);
  border-radius: 12px;
  background: var(--red);
  box-shadow: inset 0 0 0 3px var(--red), inset 0 0 0 5px var(--gold);
  color: var(--cream);
  font-family: var(--font-heading);
  font-size: 1.6rem;
  font-weight: 700;
  line-height: 1.15;
  white-space: normal;

  &:hover { background: #dd4436 }
}

.bench {
  display: grid;
  align-content: start;
  gap: 8px;
  min-width: 0;
  margin: 0;
  padding: 10px 12px;
  border: 2px solid var(--ink);
  border-radius: 12px;
  background: var(--cream);

  .row { --gap: 6px }
  .row > button { gap: 3px; padding: 0 8px; border: 2px solid var(--ink); background: var(--paper); color: var(--ink) }
  select { flex: 1; width: auto; font-weight: 700 }
}

.offices { display: grid; grid-template-columns: repeat(auto-fit, minmax(min(100%, 30rem), 1fr)); gap: 10px 12px }

.office {
  display: flex;
  flex-wrap: wrap;
  align-items: center;
  align-content: start;
  gap: 4px 10px;
  padding: 6px 12px;
  border: 2px solid var(--ink);
  border-radius: 12px;
  background: var(--cream);

  button { border: 2px solid var(--ink); background: var(--gold); color: var(--ink); font-weight: 700 }
  .inspection { flex: 1 1 10rem; margin: 0; line-height: 1.2 }
  progress { flex: 1 1 8rem; width: auto }
  label { display: flex; flex: 1 1 14rem; align-items: center; gap: 8px; margin: 0; font-weight: 700 }
  input { flex: 1; min-width: 0; font-weight: 400 }
}

.unsent { flex-basis: 100%; margin: 0; color: #a82a20; line-height: 1.2 }

.figures { display: grid; grid-template-columns: repeat(auto-fill, minmax(16rem, 1fr)); gap: 6px 24px }

.figure {
  display: grid;
  grid-template-columns: 1fr auto 4.6rem auto;
  align-items: center;
  gap: 4px;
  line-height: 1.15;

  small { display: block; color: #5d5060; font-size: 0.8rem }
  input { width: 100%; min-width: 0; padding-inline: 6px; text-align: center }
  button { width: 36px; height: 36px; min-height: 0; padding: 0; border: 2px solid var(--ink); border-radius: 50%; background: var(--gold) }
}

main :focus-visible { outline: 3px solid #4aa8ff; outline-offset: 2px }

.scene { position: relative }
.scene:has(.results) #stage { animation: flash 0.5s ease-out }

.results {
  position: absolute;
  inset: 50% auto auto 50%;
  display: grid;
  grid-template-columns: 1.12fr 1fr;
  align-items: center;
  gap: 26px;
  width: min(94%, max(46rem, 68%));
  padding: 16px 24px 16px 20px;
  translate: -50% -50%;
  border: 2px solid var(--ink);
  border-radius: 14px;
  background: var(--paper);
  box-shadow: 0 14px 40px rgb(20 10 20 / 0.5);
  animation: deal 0.45s ease-out;

  figure {
    margin: 0;
    padding: 9px 9px 4px;
    rotate: -1.5deg;
    background: #fffdf6;
    box-shadow: 0 3px 10px rgb(40 20 10 / 0.4);
  }

  canvas { display: block; width: 100% }
  figcaption { margin: 3px 0 0; color: #5d5060; font-size: 0.9rem; font-style: italic; text-align: center }
}

.report {
  display: grid;
  justify-items: start;
  gap: 8px;
  line-height: 1.3;

  h3, p { margin: 0 }
  h3 { font-size: 1.7rem; line-height: 1.1 }
  .finding { font-size: 1.1rem }
  .advice { color: #5d5060; font-size: 1rem; font-style: italic }
  .row { --gap: 8px; margin-top: 4px }
  button { border: 2px solid var(--ink); font-size: 1rem }
  button:not(.primary) { background: var(--cream) }
}

.stamp {
  padding: 2px 9px;
  rotate: -2deg;
  border: 2px solid;
  border-radius: 5px;
  color: #a82a20;
  font-size: 0.8rem;
  font-weight: 700;
  letter-spacing: 0.14em;
  text-transform: uppercase;

  .counts & { color: #12665f }
}

.tally { margin: 0 0 0 auto; font-size: 0.95rem; font-style: italic }
.reunion { --ribbon: #4a9be0 }
.bullseye { --ribbon: #e5513f }
.ring { --ribbon: var(--gold) }

.pips {
  display: flex;
  gap: 2px;

  i { width: 8px; height: 8px; border-radius: 50%; background: rgb(140 140 140 / 0.4) }
  .won { background: var(--ribbon) }
}

.prizes {
  display: flex;
  flex-wrap: wrap;
  gap: 4px 18px;
  margin: 0;
  padding: 0;
  list-style: none;

  li { display: flex; align-items: center; gap: 7px; margin: 0; line-height: 1.1 }
  b, small { display: block; color: inherit }
  b { font-size: 0.9rem }
  small { font-size: 0.8rem; opacity: 0.85 }
  svg { width: 24px; fill: none; stroke: currentColor; opacity: 0.4 }
  .pleats { stroke-dasharray: 1 2.14; stroke-width: 3 }
  .won svg { fill: var(--ribbon); stroke: var(--ink); opacity: 1 }
  .won .pleats { stroke: rgb(0 0 0 / 0.25) }
  .won .boss { fill: var(--cream) }
}

.report .prizes {
  gap: 4px 12px;

  li:not(.won), small { display: none }
}

main > footer {
  display: flex;
  flex-wrap: wrap;
  align-items: center;
  gap: 8px;
  color: var(--cream);

  > button {
    border: 1px solid rgb(255 246 223 / 0.35);
    background: none;
    color: var(--cream);
    font-size: 0.95rem;
  }

  > button:hover { background: rgb(255 246 223 / 0.15) }
}

.whisper { flex: 1; margin: 0 6px; color: var(--gold); font-style: italic; text-align: right }

.instructions {
  width: min(40rem, 94vw);
  max-width: none;
  border: 2px solid var(--ink);
  background: var(--cream);
  color: var(--ink);
  font-size: 1rem;

  h2 { color: var(--red); font-size: 1.5rem }
  li + li { margin-top: 4px }
  .shortcuts { display: block; columns: 14rem; column-gap: 32px }
}

.shield { position: fixed; z-index: 2; width: 40px; height: 40px; translate: -50% -50% }

@keyframes flash { from { filter: brightness(1.7) } }
@keyframes deal { from { opacity: 0; rotate: 3deg; scale: 0.9 } }

@media (prefers-reduced-motion: reduce) {
  .results, .scene:has(.results) #stage { animation: none }
}

/* The picture mustn't move under a drag when the tools change their height. */
main.workshop { align-content: start }

/* In a wide window the tools stand beside the toy, so that nothing has to be scrolled to. */
@media (min-width: 78rem) {
  main.workshop {
    grid-template-columns: minmax(0, 1fr) 19rem;
    width: min(100%, max(80rem, (100dvh - 400px) * 2.74 + 22rem));

    > :is(.masthead, .controls, .offices, footer) { grid-column: 1 / -1 }
    .toy { align-self: start }
  }
}

/* In a small window the results won't fit over the toy, so they cover the page instead. */
@media (max-width: 60rem) {
  .controls { grid-template-columns: 1fr 1fr; gap: 8px }
  .tally { display: none }
  .results { position: fixed; z-index: 1; max-height: 96dvh; overflow: auto }
}

@media (max-width: 40rem) {
  main { align-content: start; gap: 8px; padding: 8px 10px 16px }
  h1 { font-size: 1.35rem }
  h1 small { margin: 0; font-size: 0.6rem; letter-spacing: 0.08em }
  .masthead { min-width: 0 }
  .race-card { flex: 1 0 100%; gap: 3px; min-width: 0 }
  .pips { gap: 1px }
  .pips i { width: min(8px, 1.9vw); height: min(8px, 1.9vw) }
  .race-card button { flex: 1; width: auto; min-width: 0 }
  .billing { padding: 6px 12px }
  .billing p { font-size: 0.9rem; line-height: 1.25 }
  .controls { grid-template-columns: 1fr; gap: 6px }
  .dial { gap: 0 10px; padding: 3px 12px 5px }
  .dial .reading b { font-size: 1.1rem }
  .dial:not(.grip) small { display: none }
  .release { order: -1 }
  .results { grid-template-columns: 1fr; gap: 16px; padding: 16px }
  main > footer { justify-content: center }
  main > footer .prizes { flex: 1 0 100%; justify-content: space-between; gap: 4px }
  .whisper { flex-basis: 100%; text-align: center }
}
