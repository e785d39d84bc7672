@import "stet/look";

@palette { color: #f0bb45; gray: warm }

/* This sheet has what the screens share, and their layout for large text. The rest of each screen's
   rules are in a sheet beside its code. */
:root {
  --font-sans: "Iowan Old Style", "Palatino Linotype", Palatino, Georgia, "Liberation Serif", serif;
  --font-heading: var(--font-sans);
  --font-size: 1.0625rem;
  --ink: #2b1420;
  --paper: #fff3da;
  --gold: #f0bb45;
  --red: #b52335;
  --night: #1a1024;
  --aubergine: #3a2343;
  --plum: #563a60;
  --mauve: #7d6485;
  --dusk: #cdb9d2;
  --sky: #bfdde0;
  --correct: #93dba6;
  --lapse: #a9cdf5;
  --planted: #ff9cc2;
  --guess: #f3d477;
  color-scheme: dark;
}

html, body { background: var(--night) }
:is(p, h1, h2, h3, figure, dl, dd) { margin: 0; letter-spacing: normal }

.house {
  min-height: 100dvh;
  padding: 0 1rem 2rem;
  color: var(--paper);
  background: radial-gradient(70rem 38rem at 50% 20rem, #47204a, transparent);
}
.house > * { max-width: 70rem; margin-inline: auto }

.marquee {
  display: grid;
  grid-template-columns: 1fr auto 1fr;
  align-items: center;
  min-height: 3.6rem;
  color: var(--dusk);
}
.case-number { font-variant: small-caps; letter-spacing: 0.06em; white-space: nowrap }
.steps {
  display: flex;
  gap: 1.6rem;
  margin: 0;
  padding: 0;
  list-style: none;
  font-variant: small-caps;
  letter-spacing: 0.06em;
}
.steps li { margin: 0 }
.steps [aria-current=step] { box-shadow: 0 2px var(--gold); color: var(--gold) }
.tools { grid-column: 3; grid-row: 1; display: flex; justify-content: end }

.booth {
  position: relative;
  width: 100%;
  overflow: hidden;
  border: 5px solid var(--gold);
  border-radius: 14px;
  box-shadow: 0 0 0 3px var(--ink);
}
.theater { display: block; width: 100% }
.inked { stroke: var(--ink); stroke-width: 3; stroke-linejoin: round; stroke-linecap: round }
.shout {
  font: italic 900 29px var(--font-sans);
  fill: var(--ink);
  stroke: none;
  text-anchor: middle;
}
.shout.whisper { fill: var(--paper); font-size: 36px; font-weight: 400 }

/* Stet's own notices are outside the house, and their buttons keep their own colors. */
:where(.house) button:where(:not(.primary, .ghost, [role=tab])) { background: var(--plum) }
:where(.house) button:where(:not(.primary, .ghost, [role=tab]):hover) { background: #6b4a77 }
button.primary {
  border-color: transparent;
  background: var(--gold);
  color: var(--ink);
  font-weight: 700;
}
button.primary:hover:enabled { background: #ffd166 }
button.big { height: auto; min-height: 3.2rem; padding-inline: 1.6rem; font-size: 1.2rem }

.correct { --verdict: var(--correct) }
.lapse { --verdict: var(--lapse) }
.planted { --verdict: var(--planted) }
.guess { --verdict: var(--guess) }

.hint { max-width: none; color: var(--dusk); font-style: italic; text-align: center }

.transport { display: flex; align-items: center; gap: 1rem }
.transport button { min-width: 7rem }
.transport :is(progress, input) { flex: 1; min-width: 0 }

@keyframes bob { to { translate: 0 9px } }

/* Talking to the bystander or the constable. */
.encounter {
  display: grid;
  grid-template-columns: minmax(10rem, 19rem) minmax(28rem, 1fr);
  gap: 2rem;
  align-items: start;
  padding-top: clamp(0.5rem, 7dvh, 4rem);
}
.portrait {
  overflow: hidden;
  border: 5px solid var(--gold);
  border-radius: 10rem 10rem 14px 14px;
  background: linear-gradient(#a5d6de, #f1f0d8);
}
.portrait svg { display: block; width: 100%; margin-top: 8% }
.portrait figcaption {
  margin: 0;
  padding: 0.6rem;
  border-top: 3px solid var(--ink);
  background: var(--paper);
  color: var(--ink);
  font-style: italic;
  text-align: center;
}
.portrait strong { display: block; font-size: 1.3rem; font-style: normal }
.speech {
  max-width: none;
  padding: 1rem 1.4rem;
  border-radius: 1.4rem 1.4rem 1.4rem 0.2rem;
  background: var(--paper);
  color: var(--ink);
  font-size: clamp(1.1rem, 2.2vw, 1.45rem);
  font-weight: 400;
  line-height: 1.4;
}

.talking, .blinking { transform-box: fill-box; transform-origin: 50% 20% }

@media (prefers-reduced-motion: no-preference) {
  .talking { animation: talk 0.16s 18 alternate }
  .blinking { animation: blink 4s infinite }
  .speech { transform-origin: 0 100%; animation: pop 0.25s ease-out }
}

@keyframes talk { to { scale: 0.9 0.35 } }
@keyframes blink { 0%, 94%, 100% { scale: 1 } 97% { scale: 1.3 0.1 } }
@keyframes pop { from { scale: 0.92; opacity: 0 } }

@media (max-width: 44rem) {
  .steps { display: none }
  .encounter { grid-template-columns: minmax(0, 1fr); gap: 0.8rem; padding-top: 0 }
  .portrait {
    display: grid;
    grid-template-columns: 4.6rem 1fr;
    border-width: 3px;
    border-radius: 14px;
  }
  .portrait figcaption {
    align-content: center;
    padding-inline: 1rem;
    border-top: 0;
    text-align: start;
  }
}

/* A phone with large text, on every screen. Here a rem is the browser's size of text, usually 16px.

   The ordinary layout fits 20rem, which is the smallest phones' 320px at that size. With larger text
   it's given 22rem, to allow for wide fonts. 352px is 22 times 16, so the second range is empty at
   the usual size, and phones from 320 to 351 wide keep the ordinary layout. A phone 390 wide gets
   this one from 18px up.

   The screens' sheets come after this one, so a rule names a parent in order to outrank theirs. */
@media (width < 20rem), (352px <= width < 22rem) {
  .marquee { display: flex; flex-wrap: wrap }
  .tools { margin-inline-start: auto }
  button.big { max-width: 100%; padding-inline: 0.8rem; white-space: normal }
  .portrait { grid-template-columns: 3.6rem 1fr }
  .portrait figcaption, .speech { padding-inline: 0.8rem }

  .conversation .responses { flex-direction: column }
  .conversation .responses .ghost { min-height: 2.4rem }

  /* A long speech may fill the log, so the fade stops short of its first line. */
  .conversation .log {
    min-height: 16rem;
    padding-top: 1rem;
    mask-image: linear-gradient(transparent, black 1rem);
  }

  .statement .sources { grid-template-columns: 1fr }
  .statement .sources button:last-child { grid-column: auto }

  .report .totals { grid-template-columns: 1fr 1fr }
}
