@import "stet/look";

@palette { color: #1d64c8; gray: warm; buttons: ink }

:root {
  --font-heading: "Iowan Old Style", "Palatino Linotype", Palatino, Georgia, "Liberation Serif", serif;
  --radius: 8px;

  /* The marks on a slab take their colors from a yard's blue tape, red crayon and green chalk. */
  --tape: #3d9bff;
  --tape-dark: #1462cf;
  --flaw: #ff5236;
  --remnant: #25b868;
  --good: light-dark(#17703f, #6fe3a5);

  /* Slabs stand against a gray that sets off both white and black marble. */
  --stage: radial-gradient(120% 110% at 50% 0%, #56524c, #302e2b);
  --on-stage: #d8d2c8;
}

h1, h2, h3 { font-family: var(--font-heading); font-weight: 600; letter-spacing: -0.01em }

.app { display: grid; grid-template-columns: 22rem minmax(0, 1fr); min-height: 100dvh }
.app > aside { display: grid; align-content: start; gap: 1rem; padding: 1.25rem; border-right: 1px solid var(--border); background: var(--card) }
.app > aside h1 { font-size: 1.75rem }
.app > aside hgroup p { margin: 0.25rem 0 0; color: var(--muted-foreground) }
.app > main { width: 100%; max-width: 90rem; margin-inline: auto; padding: 0.5rem 1.5rem 3rem }
[role="tabpanel"] { padding-top: 1rem }
:root:has(:modal) { overflow: hidden }
[role="alertdialog"] :is(h2, p) { white-space: pre-line; overflow-wrap: anywhere }
dialog.layout { width: 82rem; max-width: calc(100vw - 1rem); padding: 1rem 1.25rem 1.25rem }

@media screen and (width >= 52rem) {
  .app > aside { position: sticky; top: 0; height: 100dvh; overflow-y: auto }
}

@media (width < 52rem) {
  .app { grid-template-columns: minmax(0, 1fr); align-content: start }
  .app > aside { padding: 1rem; border-right: 0; border-bottom: 1px solid var(--border) }
  .app > main { padding-inline: 1rem }
}

/* An open dialog is printed alone, since a ticket goes to one customer and the page behind it names
   others. The look's own rule for that gives way to any `display` of ours, so this one must win.
   The definitions stay, or the slabs would lose their stone. */
@media print {
  :is(body, body *):has(:modal) > :not(:modal, :has(:modal), .definitions) { display: none !important }
  :is(body, body *):has(:modal) { border: 0 !important; background: none !important }
}
