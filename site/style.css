@import "stet/look";

@palette { color: #8a2b2b; gray: warm }

:root {
  --serif: "Iowan Old Style", Charter, "Palatino Linotype", Georgia, "Liberation Serif", serif;
  --radius: 6px;
  --desk: light-dark(#f1ece2, #171412);
  --paper: light-dark(#fffdf8, #221e1b);
  --rule: light-dark(#e0d8c8, #3b3530);
  --amber: light-dark(#7d4a00, #f3c46b);
  --amber-wash: light-dark(#fdf0cd, #3b2f14);
  --lift: 0 1px 2px rgb(60 40 10 / 8%), 0 6px 24px rgb(60 40 10 / 7%);
}

html, body { background: var(--desk) }

/* Each source has an ink, which colors its citations and its thread. */
[data-ink="0"] { --ink: light-dark(#1f5fa8, #86b7f2) }
[data-ink="1"] { --ink: light-dark(#6a6118, #cfc56e) }
[data-ink="2"] { --ink: light-dark(#a8401b, #f2a07f) }
[data-ink="3"] { --ink: light-dark(#17714b, #74d0a5) }
[data-ink="4"] { --ink: light-dark(#7b3fa6, #cba2ea) }
[data-ink="5"] { --ink: light-dark(#4f5f78, #aab8cf) }
[data-ink="6"] { --ink: light-dark(#4747b8, #a9a9f5) }
[data-ink="7"] { --ink: light-dark(#7a5230, #d8b08c) }
[data-ink="8"] { --ink: light-dark(#0c6f80, #6fcddd) }
[data-ink="9"] { --ink: light-dark(#ab2a66, #f294bf) }

.app { max-width: 78rem; margin-inline: auto; padding: 0 1.5rem 5rem }

.masthead {
  display: flex;
  flex-wrap: wrap;
  align-items: center;
  gap: 0.4rem 0.5rem;
  padding-block: 0.8rem;
  border-bottom: 1px solid var(--rule);
  background: var(--desk);
}

.masthead hgroup { display: flex; flex: 1 0 auto; align-items: baseline; gap: 0 0.9rem; margin: 0 }
.masthead h1 { margin: 0; font: italic 600 2.1rem/1 var(--serif); color: var(--primary-text) }
.masthead p { margin: 0; font: 1.05rem var(--serif); color: var(--muted-foreground) }
.masthead [role="tablist"] { margin: 0 1rem 0 0; border: 0; box-shadow: none }

main [role="tabpanel"] { margin: 0; padding: 1rem 0 0 }

.bench {
  display: grid;
  grid-template-columns: minmax(0, 1fr);
  align-items: start;
  gap: 1.5rem 2rem;
}

.toasts { width: min(28rem, 100vw - 2rem) }

.source-menu {
  width: min(36rem, 92vw);
  max-width: none;
  max-height: 20rem;
  overflow: auto;
  font-family: var(--serif);
}

.source-menu :is([role="menuitem"], [role="option"]) {
  height: auto;
  font: inherit;
  text-align: start;
  white-space: normal;
}

@media screen and (min-width: 62rem) {
  html { scroll-padding-top: 4.5rem }

  .masthead {
    position: sticky;
    z-index: 5;
    top: 0;
    box-shadow: -1.5rem 0 var(--desk), 1.5rem 0 var(--desk);
  }

  .bench { grid-template-columns: minmax(0, 1fr) 20rem }
}

@media (max-width: 62rem) {
  .masthead p { display: none }
}

@media (max-width: 44rem) {
  .app { padding-inline: 0.6rem }
  .masthead { padding-bottom: 0 }
  .masthead [role="tablist"] { order: 1; width: 100%; margin: 0 }
}

@media print {
  :root { --desk: white; --paper: white }
  .masthead, .stages, .caution, .toasts { display: none !important }
}
