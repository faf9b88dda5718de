@import "stet/look";

/* This sheet has what the screens share. Each view's own styles are beside it in src/views. */
@palette { color: #2f6fb0; gray: warm; buttons: ink }

:root {
  --background: var(--card);
  --panel-radius: 12px;
  --glide: 0.35s;
  --serif: "Iowan Old Style", Charter, Georgia, "Liberation Serif", serif;
  --paper: light-dark(#f7f4ee, #121110);
  --track: light-dark(#f1ede5, #2a2825);
  --amber: light-dark(#dd9312, #f0b23e);
  --violet: light-dark(#7a4fd0, #ad8cf5);
  --red: light-dark(#cb3a31, #f4766b);
  --teal: light-dark(#12869c, #45bdd1);
  --gray: light-dark(#6d6963, #a39e96);
  --green: light-dark(#3c9a5f, #5fc487);
  scrollbar-gutter: stable;
}

@media (prefers-reduced-motion: reduce) {
  :root { --glide: 0s }
}

/* A cause has the same color wherever it's drawn, and so does its remedy. */
.missed_charge, .full_charge { --tone: var(--amber) }
.bad_slot { --tone: var(--violet) }
.worn_battery, .worn, .new_battery { --tone: var(--red) }
.heavy_lessons, .lighter_lessons, .both { --tone: var(--teal) }
.unexplained, .unknown, .unmeasured, .close_call, .gap { --tone: var(--gray) }
.sound, .charging { --tone: var(--green) }
.draining { --tone: var(--foreground) }
.dead { --tone: light-dark(#b9b3a9, #6b665f) }

html, body { background: var(--paper) }
.page { max-width: 80rem; margin: auto; padding: 0 clamp(0.75rem, 3vw, 2rem) 3rem }
.screen, .column { display: flex; flex-direction: column; gap: 0.75rem; min-width: 0 }
.screen { padding: 0 }

:where(.screen, .column, .panel) :where(h2, h3, p, ul, ol, dl, hgroup, label) { margin-block: 0 }
.with-aside { display: grid; gap: 0.75rem }

/* A name from a district's files may be of any length, with no space to break at. */
:is(h2, h3, hgroup p, .pick-list span, .filter-bar button, .nights b, .need button, .job-list span) { overflow-wrap: anywhere }

@media (width >= 56rem) {
  .with-aside { grid-template-columns: minmax(0, 9fr) minmax(0, 4fr) }
}

.masthead {
  display: flex;
  flex-wrap: wrap;
  align-items: center;
  gap: 0.25rem 2rem;
  border-bottom: 1px solid var(--border);
}
.masthead [role="tablist"] { margin: 0; border: 0; box-shadow: none }
.masthead [role="tab"] { min-height: 3.2rem }
.masthead .title { display: flex; align-items: center; gap: 0.5rem; font-weight: 700 }
.masthead .title svg { width: 1.6rem; height: 1.6rem; color: var(--red) }
.masthead .sources { display: flex; margin-left: auto }

@media (width < 66rem) {
  .masthead { column-gap: 0; padding-top: 0.6rem }
  .masthead [role="tablist"] { order: 1; width: 100% }
  .masthead [role="tab"] { flex: auto; min-height: 2.6rem }
}

.open-files { margin: 0.6rem 0 -0.6rem; font-size: 0.85rem; color: var(--muted-foreground); overflow-wrap: anywhere }

.headline { margin-block: 1.4rem 0.4rem }
.headline h1 { font: 700 clamp(1.7rem, 3.2vw, 2.4rem) / 1.15 var(--serif); letter-spacing: -0.01em }
.headline em { font-style: normal; color: var(--red) }
.headline p { margin-top: 0.4rem; font-size: 1rem }

.panel {
  display: flex;
  flex-direction: column;
  gap: 0.75rem;
  min-width: 0;
  padding: 1rem;
  background: var(--card);
  border: 1px solid var(--border);
  border-radius: var(--panel-radius);
}
.panel h2 { font-size: 1rem }

.ruled-out:not(:hover, :focus-visible) { opacity: 0.55 }

svg .axis { font-size: 12px; text-anchor: middle; fill: var(--muted-foreground) }
svg .grid { stroke: var(--border) }
svg .band { fill: var(--track) }

.legend { display: flex; flex-wrap: wrap; gap: 0.25rem 1rem; padding: 0; font-size: 0.8rem; color: var(--muted-foreground) }
.legend li { display: flex; align-items: center; gap: 0.35rem; margin: 0 }
.legend i { width: 0.8rem; height: 0.8rem; background: var(--tone); border-radius: 3px }
