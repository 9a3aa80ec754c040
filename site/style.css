@import "stet/look";

@palette { color: #a9c25d }

:root {
  --font-heading: "Iowan Old Style", "Palatino Linotype", Palatino, Georgia, serif;
  --radius: 6px;
  --earth: #1e2418;
  --chalk: #efe7d2;
  --faint: #b3b39b;
  --leaf: #b5d068;
  --rust: #ff9370;
  --rule: #ffffff1f;
}

body { margin: 0; background: var(--earth) }

main {
  /* About how much of the window's height is taken by all but the picture. */
  --bars: 18.5rem;
  display: flex;
  flex-direction: column;
  min-height: 100dvh;
  background: var(--earth);
  color: var(--chalk);
}

main > header {
  display: flex;
  flex-wrap: wrap;
  align-items: center;
  gap: 0.5rem 1.5rem;
  padding: 0.6rem 1.5rem;
}

h1 { margin: 0; font-size: 1.1rem; font-weight: 400; letter-spacing: 0.14em; text-transform: uppercase }

h1, .orders [role="tab"] { font-family: var(--font-heading); white-space: nowrap }

.orders { flex: 1 1 20rem; flex-wrap: wrap; gap: 0 1rem; border: 0; box-shadow: none }
.orders [role="tab"] { font-size: 0.8rem; font-weight: 400; letter-spacing: 0.06em }

.own { display: flex; flex-flow: row; align-items: center; gap: 0.4rem }
.own input { width: 10rem }
.own button { flex: none; margin: 0 }

/* All that's outdoors: a line of advice, and then the scene. */
.sky {
  /* --dusk goes from 0% to 100% as the century passes. */
  --haze: color-mix(in oklab, #dfae8c var(--dusk), #e9dcc0);
  --land: color-mix(in oklab, #3d4a3a var(--dusk), #55693f);
  display: flex;
  flex: 1 0 auto;
  flex-direction: column;
  gap: 0;
  margin: 0;
  padding: 0;
  background: linear-gradient(
    color-mix(in oklab, #a3a6c4 var(--dusk), #9dbcc3),
    color-mix(in oklab, #e2bdb0 var(--dusk), #c9d3c4) 38%,
    color-mix(in oklab, #f9c583 var(--dusk), #f0dfba) 66%
  );
}

/* It keeps room for two lines, so that the stone doesn't jump under the pointer. */
.advice {
  box-sizing: content-box;
  max-width: 46rem;
  min-height: 2.6em;
  margin: 0 auto;
  padding: 1rem 1rem 0;
  color: #17262a;
  font: 1.2rem/1.3 var(--font-heading);
  text-align: center;
  text-wrap: balance;
}

.advice.notice { color: #6d1606; font-weight: 600 }

/* The row along the bottom, with the figures and the main button. */
.tally {
  display: flex;
  flex-wrap: wrap;
  align-items: center;
  justify-content: space-between;
  gap: 1rem 2rem;
  box-sizing: border-box;
  width: min(100% - 2rem, 62rem);
  margin-inline: auto;
  padding-block: 0.8rem 1rem;
  border-top: 1px solid var(--rule);
}

.readings { display: grid; flex: 1 1 38rem; grid-template-columns: 1fr 0.85fr 1.25fr; gap: 0.8rem 1.5rem; margin: 0 }
.readings dt { color: var(--faint); font-size: 0.72rem; letter-spacing: 0.12em; text-transform: uppercase }
.readings dd { margin: 0; color: var(--faint); font-size: 0.85rem }
.readings .figure { color: var(--chalk); font: 1.6rem/1.25 var(--font-heading); font-variant-numeric: lining-nums }
.readings .figure small { color: var(--faint); font-size: 1rem }
.readings .good { color: var(--leaf) }
.readings .bad { color: var(--rust) }

.tools, .tools > div { display: flex; flex-wrap: wrap; align-items: center; justify-content: center }
/* The padding on top keeps a focus ring out from under the picture. */
.tools { gap: 0.5rem 2rem; padding: 0.3rem 1rem 0.5rem }
.tools > div { gap: 0.4rem }
.tools label { margin-inline-start: 0.5rem; font-weight: 400 }
.tools .size { min-width: 6.5rem }
.tools span { margin-inline-start: 0.3rem; color: var(--faint); font-size: 0.85rem }

.help { width: min(100% - 2rem, 44rem); max-width: none }
.help h2 { font: 1.5rem var(--font-heading); outline: none }
.help ul { display: grid; gap: 0.4rem; margin: 1rem 0; padding: 0; list-style: none }
.help b { color: var(--leaf) }
.help .shortcuts { font-size: 0.85rem }
.help .shortcuts > * { padding-block: 0.1875rem }

.orders small { color: var(--leaf); font-size: inherit }
.large { height: 2.75rem; padding-inline: 1.4rem; font-size: 1rem }
.readings.carved { flex-basis: 30rem; grid-template-columns: 1fr 1fr }

.timeline { flex-wrap: nowrap; gap: 1rem }
.timeline input { flex: 0 1 34rem; min-width: 0 }
.timeline span { flex: none; width: 5.5rem; color: var(--chalk); font: 1.3rem var(--font-heading) }

/* A stone of stacked lines needs more of the window. */
main.stacked { --bars: 16rem }
.stacked .advice { max-width: 52rem; padding-top: 0.5rem; font-size: 1.1rem }
.stacked .tally { padding-block: 0.6rem }
.stacked .readings .figure { font-size: 1.3rem }
.stacked .readings:not(.carved) { grid-template-columns: 1.2fr 0.6fr 1.2fr }

/* In a small window, the top of the stone is too far from the tools for a notice to show there. */
@media (width < 44rem), (height < 48rem) {
  .advice.notice {
    position: sticky;
    top: 0;
    z-index: 4;
    background: #a5bfc3;
    box-shadow: 0 0 0 100vw #a5bfc3;
    clip-path: inset(0 -100vw);
    pointer-events: none;
  }
}

@media (width < 80rem) {
  main { --bars: 21rem }
  main.stacked { --bars: 18.5rem }
  main > header { row-gap: 0; padding-bottom: 0.2rem }
  h1 { flex: 1 }
  .orders { order: 1; flex-basis: 100% }
}

/* The lengths keep room for two rows, so that the stone stays still as they change. */
@media (width < 64rem) {
  .stacked .readings:not(.carved) dd:last-child { min-height: 2lh }
}

@media (width < 44rem) {
  main > header { gap: 0.25rem 0.5rem; padding: 0.4rem 1rem 0.6rem }
  h1 { font-size: 1rem }
  .orders { column-gap: 1rem }
  .orders [role="tab"] { height: 1.9rem; font-size: 0.72rem }
  .own { order: 2; flex: 1 1 100%; max-width: none }
  .own input { flex: 1 }

  .advice, .stacked .advice { min-height: 3.9em; padding-top: 0.6rem; font-size: 1rem }
  .stacked .advice { padding-bottom: 0.5rem }
  .tools { column-gap: 1rem; padding-bottom: 0.8rem }

  /* Each figure keeps room for its longest wording, so that the stone stays still. */
  .readings { gap: 0.5rem }
  .readings .figure { font-size: 1.05rem }
  .stacked .readings .figure { font-size: 1.05rem }
  .stacked .readings:not(.carved) .figure { min-height: 2.5em }
  .readings .figure small { font-size: 0.8rem }
  .readings dd:last-child { min-height: 2.6em; font-size: 0.75rem; line-height: 1.3 }
  .stacked .readings:not(.carved) dd:last-child { min-height: 3.9em }
  .readings:not(.carved), .stacked .readings:not(.carved) { grid-template-columns: 1.2fr 0.85fr 1.25fr }

  .tally { gap: 0.6rem }
  .tally .row, .tally .large { flex: 1 }
}
