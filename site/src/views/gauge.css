.gauge {
  position: relative;
  display: inline-flex;
  flex: none;
  width: var(--gauge-width, 2.6em);
  height: 1.2em;
  margin-right: 0.2em;
  padding: 0.09em;
  vertical-align: middle;
  border: max(1.5px, 0.06em) solid var(--casing, var(--input));
  border-radius: 0.26em;
}
.gauge::after {
  content: "";
  position: absolute;
  inset: 28% auto 28% 100%;
  width: 0.2em;
  background: var(--casing, var(--input));
  border-radius: 0 0.1em 0.1em 0;
}
i { background: var(--tone); border-radius: 0.12em; transition: width var(--glide) linear }
