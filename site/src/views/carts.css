.carts { display: grid; grid-template-columns: 1fr 1fr; gap: 0.9rem 1.25rem }
h3 { margin-bottom: 0.3rem; font-size: 0.85rem; font-weight: 500 }

.cart {
  position: relative;
  display: grid;
  grid-template-columns: repeat(9, 1fr);
  gap: 3px;
  margin-bottom: 6px;
  padding: 4px;
  border: 2px solid var(--input);
  border-radius: 8px;
}

/* These are the cart's wheels. */
.cart::before, .cart::after {
  content: "";
  position: absolute;
  top: 100%;
  width: 14px;
  height: 8px;
  background: var(--input);
  border-radius: 0 0 7px 7px;
}
.cart::before { left: 8% }
.cart::after { right: 8% }

.cart button {
  display: grid;
  place-content: start center;
  justify-items: center;
  gap: 0;
  min-width: 0;
  height: 2.3rem;
  padding: 2px 0;
  line-height: 1.15;
  border-radius: 4px;
}
.cart p { grid-column: 1 / -1; padding: 0.5rem; font-size: 0.8rem }
.cart small { font-size: 0.62rem; color: inherit; opacity: 0.75 }
.cart .fine b { font-weight: 500 }
.cart button:hover { box-shadow: 0 0 0 2px var(--input) }
.cart button[aria-pressed="true"] { z-index: 1; box-shadow: 0 0 0 1px var(--card), 0 0 0 3px var(--foreground) }

.cart .fine, .legend .fine { background: var(--track) }
.cart .faulty, .legend .faulty { color: var(--card); background: var(--violet) }
.cart .unproven, .legend .unproven {
  background: repeating-linear-gradient(135deg, color-mix(in srgb, var(--violet) 35%, var(--card)) 0 3px, var(--track) 3px 6px);
}

.evidence { flex: 1 }
.under-cart { display: none }
.invitation { display: grid; justify-items: center; gap: 0.5rem; margin: auto; padding: 1rem; text-align: center }
.invitation :global(svg) { width: 2.2rem; height: 2.2rem; color: var(--violet) }

.nights { display: grid; grid-template-columns: repeat(auto-fill, minmax(3.9rem, 1fr)); gap: 3px; padding: 0; list-style: none }
.nights li { display: grid; margin: 0; padding: 0.25rem 0; font-size: 0.68rem; line-height: 1.3; text-align: center; background: var(--track); border-radius: 4px }
.nights small { font-size: inherit; color: inherit }
.nights .failed { color: var(--card); background: var(--violet) }

@media (width < 56rem) {
  .panel.evidence { display: none }
  .under-cart { display: grid; gap: 0.5rem; margin-top: 1rem }
}

@media (width < 40rem) {
  .carts { grid-template-columns: 1fr }
}
