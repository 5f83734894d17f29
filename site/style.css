@import "stet/look";
@import "./styles/plot.css";
@import "./styles/controls.css";
@import "./styles/reveal.css";
@import "./styles/tables.css";
@import "./styles/narrow.css";

@palette { color: #1f6f6b; gray: warm; buttons: ink }

:root {
  --font-size: 15px;
  --font-heading: "Iowan Old Style", "Palatino Linotype", Charter, Georgia, serif;
  --paper: light-dark(#f5f1e8, #151412);
  --sheet: light-dark(#fffefb, #1e1d1a);

  /* Only the two mistakes get strong colors, and each keeps its own all over the page. */
  --lost: light-dark(#b85400, #ffa14a);
  --let-in: light-dark(#7a35c2, #c49bff);
  --right: light-dark(#79b0a9, #47847d);
  --wax: light-dark(#a3262a, #c9484b);
  --unknown: light-dark(#a39d91, #77726a);
}

html, body { background: var(--paper) }

.good_turned_away { color: var(--lost) }
.weak_passed { color: var(--let-in) }

.page { max-width: 88rem; margin-inline: auto; padding: 0.9rem 1.5rem 3rem }

.masthead { display: flex; margin-bottom: 0.8rem; align-items: center; justify-content: space-between; gap: 1rem }
.masthead button { flex: none }
.masthead h1 { margin: 0; font-size: 1.7rem; font-weight: 600 }
.masthead p { margin: 0; max-width: none; font-size: 0.9rem; color: var(--muted-foreground) }

main { display: grid; grid-template-columns: 19.5rem minmax(0, 1fr); gap: 1rem; align-items: start }
.controls { grid-area: 1 / 1 / 3 / 2 }
.details { display: grid; grid-template-columns: minmax(0, 1fr); gap: 1rem }

.panel {
  display: grid;
  grid-template-columns: minmax(0, 1fr);
  gap: 0.8rem;
  padding: 1rem 1.25rem;
  border: 1px solid var(--border);
  border-radius: 0.8rem;
  background: var(--sheet);
}

.panel h2 { margin: 0; font: 600 1.25rem/1.25 var(--font-heading) }
.panel hgroup p { max-width: none; color: var(--muted-foreground) }
.panel > header, .panel > footer { display: flex; flex-wrap: wrap; align-items: center; justify-content: space-between; gap: 0.3rem }

.tip { white-space: pre-line; pointer-events: none }

/* Notices go over the masthead's words, clear of the left column, New history and a result's ×. */
@media (width >= 62rem) {
  .toasts { --toasts-inset: 0.4rem auto auto max(22rem, 50% - 20rem); width: min(44rem, 100vw - 33rem) }
}

.notes { display: grid; grid-template-columns: repeat(auto-fit, minmax(14rem, 1fr)); gap: 1rem 2rem; padding: 0.8rem 1.25rem }
.notes h2 { margin: 0 0 0.2rem; font: 600 1.05rem var(--font-heading) }
.notes p { color: var(--muted-foreground); font-size: 0.87rem }
