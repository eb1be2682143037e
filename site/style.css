@import "stet/look";

@palette { color: #2d6a45; gray: warm }

:root {
  --font-heading: "Iowan Old Style", "Palatino Linotype", Palatino, Georgia, "Liberation Serif", serif;
  --radius: 0.625rem;
  --counter: #f5efe2;
  --paper: #fffdf8;
  --rule: #ece4d3;
  --margin-rule: #eab8a8;
  --band: #23452f;
  --have: #2d6a45;
  --part: #8a5a00;
  --buy: #b03d22;
  --frozen: #256690;
  --notice: #f6e2b3;
  --line-on-counter: #d9cdb2;
  --gutter: max(1rem, (100% - 76rem) / 2);
}

@media screen and (prefers-color-scheme: dark) {
  :root {
    --counter: #171a16;
    --paper: #22261f;
    --rule: #32372e;
    --margin-rule: #654035;
    --band: #1b3324;
    --have: #8fd0a4;
    --part: #ecc06a;
    --buy: #f4a08a;
    --frozen: #93c9ee;
    --notice: #3a3119;
    --line-on-counter: #454c40;
  }
}

html, body {
  background: var(--counter);
}

main {
  display: grid;
  grid-template-columns: minmax(0, 1fr);
  gap: 1.25rem;
  padding: 1.25rem var(--gutter) 4rem;
}

h1, h2, h3, p {
  margin: 0;
}

h1, h2, h3 {
  font-family: var(--font-heading);
  letter-spacing: 0;
}

/* The band along the top */

.masthead {
  display: flex;
  flex-wrap: wrap;
  align-items: center;
  justify-content: space-between;
  gap: 0.75rem 2rem;
  padding: 1.25rem var(--gutter);
  background: var(--band);
  color: #fbf5e6;
}

.masthead h1 { font-size: clamp(1.6rem, 4vw, 2.1rem); line-height: 1.15; color: inherit; }
.masthead h1 em { font-weight: 400; color: #f2c777; }
.masthead p { margin: 0.125rem 0 0; color: #cfe0d0; }

.tools { display: flex; flex-wrap: wrap; align-items: center; gap: 0.5rem; }

.tools > button,
.tools input {
  border-color: #ffffff40;
  background: #ffffff14;
  color: inherit;
  color-scheme: dark;
}

.tools > button:hover:enabled { background: #ffffff2b; }

.notice {
  display: flex;
  flex-wrap: wrap;
  align-items: center;
  justify-content: space-between;
  gap: 0.5rem 1rem;
  padding: 0.5rem 0.5rem 0.5rem 1rem;
  border-radius: var(--radius);
  background: var(--notice);
}

.tools label { display: flex; align-items: center; gap: 0.5rem; color: #cfe0d0; white-space: nowrap; }

/* The steps, which are drawn by widgets/tabs */

.steps {
  display: grid;
  grid-auto-columns: minmax(0, 1fr);
  grid-auto-flow: column;
  gap: 0;
  width: auto;
  padding: 0;
  border: 0;
  border-radius: 0;
  background: none;
  box-shadow: inset 0 -2px var(--line-on-counter);
}

.steps [role="tab"] {
  display: grid;
  grid-template-columns: auto minmax(0, 1fr);
  align-items: center;
  gap: 0 0.7rem;
  height: auto;
  margin: 0;
  padding: 0.25rem 0.5rem 0.7rem;
  border: 0;
  border-radius: 0;
  background: none;
  box-shadow: none;
  text-align: start;
  white-space: normal;
}

.steps [aria-selected="true"] { box-shadow: inset 0 -3px var(--have); }

.step-number {
  display: grid;
  grid-row: span 2;
  place-items: center;
  width: 2.2rem;
  height: 2.2rem;
  border: 1.5px solid;
  border-radius: 50%;
  font: 600 1.1rem var(--font-heading);
}

[aria-selected="true"] .step-number { border-color: var(--have); background: var(--have); color: var(--paper); }
.step-title { font: 600 1.2rem / 1.2 var(--font-heading); }
.step-summary { color: var(--muted-foreground); font-size: 0.8125rem; font-weight: 400; }

.step-summary > :first-child::after { content: " ·"; }
.anchor { position: absolute; top: 0; }

.onward {
  display: flex;
  flex-wrap: wrap;
  align-items: center;
  justify-content: space-between;
  gap: 0.75rem;
}

.step {
  display: grid;
  grid-template-columns: minmax(0, 1fr);
  gap: 1.25rem;
  margin: 0;
  padding: 0;
}

@media (max-width: 40rem) {
  .steps [role="tab"] { grid-template-columns: minmax(0, 1fr); align-content: start; }
  .step-number { display: none; }
  .step-summary > * { display: block; }
  .step-summary > :first-child::after { content: none; }
  .tools { width: 100%; }
  .tools label { flex: 1; }
  .tools label span { position: absolute; opacity: 0; }
  .masthead p { display: none; }
}

@media print {
  .screen-only, .steps, .masthead { display: none !important; }
  html, body { background: none; }
  main { padding: 0; }
}

/* Parts that several steps share */

.side-by-side {
  display: grid;
  grid-template-columns: repeat(auto-fit, minmax(min(100%, 30rem), 1fr));
  align-items: start;
  gap: 1.25rem;
}

.sheet {
  overflow: hidden;
  border-radius: var(--radius);
  background: var(--paper);
  box-shadow: 0 0 0 1px var(--rule), 0 2px 10px #3c2d0a12;
}

.sheet > header {
  display: flex;
  flex-wrap: wrap;
  align-items: end;
  justify-content: space-between;
  gap: 0.5rem 1rem;
  padding: 1rem 1.25rem 0.75rem;
  border-bottom: 2px solid var(--margin-rule);
}

.sheet > header > :first-child { flex: 1 1 11rem; }
.sheet h2 { font-size: 1.4rem; line-height: 2rem; }
.kitchen h3 { padding: 0.9rem 1.25rem 0.2rem; border-top: 2px solid var(--margin-rule); font-family: inherit; }

.eyebrow {
  margin: 0;
  color: var(--muted-foreground);
  font-size: 0.72rem;
  font-weight: 600;
  letter-spacing: 0.07em;
  text-transform: uppercase;
}

.nothing { padding: 2rem 1.25rem; color: var(--muted-foreground); text-align: center; }

.have { --tone: var(--have); }
.part { --tone: var(--part); }
.buy, .lacked { --tone: var(--buy); }
.frozen { --tone: var(--frozen); }

.tag {
  padding: 0 0.45rem;
  border-radius: 1rem;
  background: color-mix(in srgb, var(--tone) 13%, transparent);
  color: var(--tone);
  font-size: 0.75rem;
  font-weight: 600;
  line-height: 1.25rem;
  white-space: nowrap;
}

.agenda { margin: 0; padding: 0; list-style: none; }

.agenda li {
  display: flex;
  align-items: center;
  gap: 0.9rem;
  margin: 0;
  padding: 0.6rem 1.25rem;
}

.agenda li + li { border-top: 1px solid var(--rule); }
.agenda div { flex: 1; min-width: 0; overflow-wrap: anywhere; }
.agenda b { font-size: 0.95rem; font-weight: 600; }
.agenda small { display: block; color: var(--muted-foreground); }
.agenda .food-icon { font-size: 1.4rem; }

.when {
  min-width: 3.25rem;
  padding: 0.45rem 0.4rem;
  border-radius: 0.5rem;
  background: color-mix(in srgb, var(--tone) 13%, transparent);
  color: var(--tone);
  font-weight: 700;
  text-align: center;
}

.food-dialog { width: min(28rem, 100vw - 2rem); }
.food-dialog .stack { --gap: 0.5rem; margin: 0.5rem 0 0; }
.food-dialog h2 { font-size: 1.4rem; }

/* The strip of nights, whose rows are drawn by extra/sortable */

ul.strip {
  display: grid;
  grid-template-columns: repeat(7, minmax(0, 1fr));
  gap: 0.625rem;
}

ul.strip > li {
  position: relative;
  display: block;
  padding: 0;
  border: 0;
  background: none;
}

ul.strip > li > :not(button) { display: block; height: 100%; }
ul.strip > li > button:not(.tile) { position: absolute; inset: 0.2rem 0.1rem auto auto; z-index: 1; }
ul.strip > li:has(.is-cooked) > button:not(.tile) { visibility: hidden; }

/* Where seven don't fit, the strip scrolls sideways, so that the open dinner stays in sight. */
@media (max-width: 72rem) {
  ul.strip {
    grid-template-columns: repeat(7, minmax(8.25rem, 1fr));
    margin: -0.25rem -1rem;
    padding: 0.25rem 1rem 0.5rem;
    overflow-x: auto;
  }
}
