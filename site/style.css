@import "stet/look";

@palette { color: #4fd6c4 }

:root {
  --font-heading: "Iowan Old Style", "Palatino Linotype", Palatino, Georgia, serif;
  --night: #0f181a;
  --slab: #182528;
  --rule: #2a3b3e;
  --bone: #f0e6d2;
  --faded: #a6b3ae;
  --water: #7cc9f2;
  --leaf: #9fdc7c;
  --sugar: #f6c85f;
  --scorch: #ff8f66;
}

body { margin: 0; background: var(--night) }

.game {
  display: grid;
  grid-template: 100dvh / minmax(0, 1fr) 23rem;
  background: var(--night);
  color: var(--bone);
  font-variant-numeric: tabular-nums;
}

canvas { display: block; width: 100%; height: 100%; touch-action: pinch-zoom }
canvas:focus-visible { outline-offset: -2px }
canvas.aiming { cursor: pointer }
.toasts { --toasts-inset: 1rem auto auto 1rem }

.panel {
  display: flex;
  flex-direction: column;
  gap: 1.1rem;
  padding: 1.1rem 1.25rem 0;
  overflow-y: auto;
  border-left: 1px solid var(--rule);
}

.panel :is(h1, h2, h3, p, dl, dd, ol) { margin: 0 }
.panel h1 { flex: 1; font-size: 1.25rem; font-style: italic; font-weight: 400; color: var(--sugar) }
.panel h2 { font: 500 1.5rem var(--font-heading) }
.panel h3 { font: 600 0.9rem var(--font-sans) }
.panel > header { display: flex; align-items: center }
.panel > section { display: grid; gap: 0.55rem }

.panel > footer {
  position: sticky;
  bottom: 0;
  display: flex;
  flex-wrap: wrap;
  gap: 0.5rem;
  margin-top: -0.6rem;
  padding: 0.6rem 0 1.1rem;
  background: var(--night);
}

/* What gets the focus is scrolled clear of the footer. */
.deed, .rock-switch input, .calendar li { scroll-margin-bottom: 9rem }
.panel > footer p { width: 100%; color: var(--scorch); font-size: 0.875rem; font-weight: 600 }
.panel > footer .verdict { color: var(--bone); font-weight: 500 }
.panel > footer .lives { color: var(--leaf) }
.panel > footer button { min-height: 2.75rem }
.panel > footer .primary { flex: 1 }

/* The calendar. Each season has a bar for its leaves, over one that's as tall as its rain. */
.almanac > p { color: var(--faded); font-size: 0.8rem }
.calendar { --plot: 3.5rem; --sky: 1.1rem; position: relative; padding-left: 0.7rem }
.calendar .plot { display: flex; flex-direction: column; justify-content: end; height: var(--plot) }
.calendar > .plot { position: absolute; inset: 0 0 auto; pointer-events: none }

.lifeline {
  display: flex;
  align-items: start;
  margin-left: 0.7rem;
  border-top: 1px dashed var(--scorch);
  color: var(--scorch);
  font-size: 0.7rem;
  line-height: 0;
  text-indent: -0.7rem;
}

/* The columns are equal and have no gaps, since a finger's season is worked out from its x. */
.calendar ol { display: flex; padding: 0; list-style: none; touch-action: pan-y pinch-zoom }
.calendar li { flex: 1; min-width: 0; margin: 0; border-radius: 2px }
.calendar li:nth-child(4n + 5) { box-shadow: -1px 0 var(--rule) }
.calendar .now { outline: 1px solid var(--bone); outline-offset: -0.5px }
.calendar :is(li:focus-visible, .touched) { outline: 2px solid var(--sugar); outline-offset: 0 }
.calendar svg { flex: none; align-self: center; color: var(--scorch); stroke-width: 4 }
.foliage { flex: none; margin: 0 2px; border: 1.5px solid var(--leaf); border-radius: 2px 2px 0 0 }
.past .foliage { background: var(--leaf) }
svg + .foliage { border-color: var(--scorch) }
.sky { display: grid; align-items: end; height: var(--sky); margin: 3px 2px 2px }
.sky > div { border-radius: 2px }
.past .sky { opacity: 0.4 }
.figures { max-width: 18rem; padding: 0.35rem 0.6rem; font-size: 0.8rem; pointer-events: none }
.weather-storm { height: 100%; background: #4b9fdd }
.weather-rain { height: 82%; background: #62bcd4 }
.weather-mist { height: 62%; background: #96c4b6 }
.weather-dry { height: 42%; background: #dcbd72 }
.weather-drought { height: 28%; background: #f0643c }

.gauges { display: grid; grid-template-columns: repeat(3, 1fr); gap: 0.5rem }
.gauges > div { padding: 0.6rem 0.65rem; border-radius: 0.6rem; background: var(--slab) }
.gauges dt { display: flex; align-items: center; gap: 0.3rem; font-size: 0.8rem; color: inherit }
.gauges dd { font-size: 1.75rem; font-weight: 600; line-height: 1.2 }
.gauges dd + dd { font-size: 0.78rem; font-weight: 400; color: var(--faded); white-space: nowrap }
.gauges dd.short { color: var(--scorch) }
.water { color: var(--water) }
.leaves { color: var(--leaf) }
.sugar { color: var(--sugar) }

.budget { margin-top: auto }
.budget dl { display: grid; grid-template-columns: 1fr; gap: 0.2rem; font-size: 0.875rem }
.budget dl > div { display: flex; justify-content: space-between }
.budget dt { color: var(--faded); font: inherit }

.budget dl > :last-child {
  padding-top: 0.3rem;
  border-top: 1px solid var(--rule);
  color: var(--sugar);
}

.advice h3 { color: var(--leaf) }
.advice p, .tending p { color: var(--faded); font-size: 0.85rem }

.deed {
  display: grid;
  grid-template-columns: auto 1fr;
  gap: 0 0.5rem;
  width: 100%;
  height: auto;
  min-height: 2.5rem;
  padding-block: 0.3rem;
  background: var(--slab);
}

.rock-switch {
  display: grid;
  flex: none;
  grid-template-columns: auto auto 1fr;
  align-content: center;
  align-items: center;
  gap: 0 0.5rem;
  min-height: 2.5rem;
  padding: 0.3rem 0.75rem;
  border-radius: var(--radius);
  background: var(--slab);
  cursor: pointer;
}

.rock-switch > * { grid-area: auto; margin: 0; outline-offset: 0 }
.deed:enabled:hover, .rock-switch:hover { background: var(--rule) }

:is(.deed, .rock-switch) span {
  color: var(--faded);
  font-size: 0.8rem;
  font-weight: 400;
  text-align: end;
  white-space: normal;
}

:is(.deed, .rock-switch) small {
  grid-column: 1 / -1;
  color: var(--bone);
  font-size: 0.8rem;
  font-weight: 400;
  text-align: start;
  white-space: normal;
}

.panel > .ending { gap: 0.8rem; padding: 1.2rem 0; border-top: 1px solid var(--rule) }
.panel .ending h2 { font-size: 2rem; color: var(--sugar); outline: none }

.chart {
  display: flex;
  align-items: end;
  gap: 3px;
  height: 6rem;
  padding: 0;
  border-bottom: 1px solid var(--rule);
  list-style: none;
}

.chart li { flex: 1; margin: 0; border-radius: 2px 2px 0 0 }
.ending button { min-height: 2.75rem }

.help { width: min(42rem, 100vw - 1.5rem); font-size: 0.9rem }
.help h2 { font-family: var(--font-heading); outline: none }
.help ul { display: grid; gap: 0.5rem; padding: 0; list-style: none }

@media (max-height: 50rem) {
  .panel { gap: 0.7rem; padding-top: 0.6rem }
}

/* Where the panel is short, it scrolls, with the chosen root's buttons first and then the gauges. */
@media (max-width: 50rem) and (orientation: portrait), (max-height: 40rem) {
  .panel { gap: 0.5rem; padding: 0.5rem 0.75rem 0 }
  .panel > header { order: -3 }
  .tending { order: -2 }
  .tending p { order: 1 }
  .panel > .gauges { order: -1 }
  .panel > section { gap: 0.25rem }

  .panel > footer {
    gap: 0.25rem 0.5rem;
    margin-top: 0;
    padding: 0.35rem 0 0.5rem;
    box-shadow: 0 -1px var(--rule);
  }

  .panel > footer p { font-size: 0.8rem; line-height: 1.2 }
  .deed, .rock-switch { padding: 0.2rem 0.5rem; line-height: 1.2 }
  :is(.deed, .rock-switch) :is(span, small) { font-size: 0.75rem }

  .gauges > div {
    display: flex;
    flex-wrap: wrap;
    justify-content: space-between;
    padding: 0.35rem 0.55rem;
  }

  .gauges dd { font-size: 1.15rem }
  .gauges dd + dd { width: 100% }
  .panel .almanac h2 { font-size: 1.05rem }
  .calendar { --plot: 2.5rem; --sky: 0.8rem }
}

/* On an upright phone the picture goes on top, and leaves room for two buttons and the footer. */
@media (max-width: 50rem) and (orientation: portrait) {
  .game {
    grid-template: min(130vw, 60dvh, max(100dvh - 18.5rem, 50dvh)) minmax(0, 1fr) / minmax(0, 1fr);
    height: 100dvh;
  }

  .panel { border-left: 0 }

  .panel > header {
    position: fixed;
    inset: 0 0 auto;
    padding: 0 0.25rem 0.5rem 0.75rem;
    background: linear-gradient(#0f181ab0, #0f181a00);
  }

  /* A caption of several rows needs the sky. */
  .game:has(.aiming) .panel > header:not(:focus-within) { opacity: 0 }
  .panel > header > * { color: white }
  .panel > .ending { padding: 0; border: 0 }
  .almanac .droughts { display: none }
}
