@import "stet/look";

@palette { color: #ffb24d; gray: cool }

:root {
  --radius: 10px;
  --font-size: 15px;
  --font-heading: ui-rounded, "Hiragino Maru Gothic ProN", Quicksand, system-ui, sans-serif;

  --space: #0b1020;
  --panel: #151c33;
  --raised: #1f2947;
  --edge: #2d3a61;
  --quiet: #a3b1d4;
  --amber: #ffb24d;
  --mint: #6ff2b8;
  --violet: #c583ff;
  --rose: #ff8aa3;
  --sky: #7cc4ff;
}

html, body { background: var(--space); color-scheme: dark }
canvas { display: block; width: 100% }

.page { max-width: 90rem; margin-inline: auto; padding: 0.75rem 1.25rem 2.5rem; background: none }

.masthead {
  display: flex;
  flex-wrap: wrap;
  align-items: center;
  gap: 0.5rem 1rem;
  margin-bottom: 0.75rem;
}

.masthead hgroup { flex: 1 1 22rem }
.masthead .row { --gap: 0 }
.masthead h1 { font-size: 1.5rem; line-height: 1.2 }
.masthead hgroup p { margin: 0; color: var(--quiet); font-size: 0.9rem }

main {
  display: grid;
  grid-template-columns: minmax(0, 1.75fr) minmax(0, 1fr);
  gap: 0.75rem;
  align-items: start;
}

.keeper-side, .vet-side { display: grid; grid-template-columns: minmax(0, 1fr); gap: 0.75rem }

.panel {
  position: relative;
  background: var(--panel);
  border: 1px solid var(--edge);
  border-radius: 14px;
  overflow: hidden;
}

@media (max-width: 60rem) {
  .page { padding-inline: 0.6rem }
  main { grid-template-columns: minmax(0, 1fr) }

  .vet-side {
    grid-template-columns: repeat(auto-fit, minmax(min(20rem, 100%), 1fr));
    align-items: start;
  }

  /* The plan is locked while a week is shown, so it makes way for the X-ray. */
  .playing .keeper-side > :not(:first-child) { display: none }
}

dialog { border: 1px solid var(--edge); background: var(--panel) }
dialog button:not(.primary, .danger, .plain) { background: #33426f }

@media (max-width: 40rem) {
  .masthead { justify-content: space-between; gap: 0.3rem 1rem }
  .masthead .row { order: 1; flex-basis: 100%; justify-content: center }
}
