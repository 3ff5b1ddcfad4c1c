.timeline {
  --thumb: 22px;
  display: flex;
  align-items: center;
  gap: 0.75rem;
  max-width: 34rem;
  margin: 0.3rem auto 0;
  padding-right: 1rem;
}

button { flex: none; width: 2.75rem; height: 2.75rem; border-radius: 50% }

.track { display: grid; grid-template-columns: minmax(0, 1fr); flex: 1 }
p { color: var(--faint-ink); font-size: 0.9rem; text-align: center }

input {
  --past: calc(var(--thumb) / 2 + (100% - var(--thumb)) * var(--year) / var(--years));
  appearance: none;
  width: 100%;
  height: 1.75rem;
  margin: 0;
  background: linear-gradient(to right, var(--gold) var(--past), var(--line) 0) center / 100% 4px no-repeat;
  cursor: pointer;
}

input::-webkit-slider-thumb {
  appearance: none;
  width: var(--thumb);
  height: var(--thumb);
  border-radius: 50%;
  background: var(--gold);
}

input::-moz-range-thumb {
  width: var(--thumb);
  height: var(--thumb);
  border: 0;
  border-radius: 50%;
  background: var(--gold);
}

/* Each label is as wide as the thumb, so that it's centered under the thumb's stop. */
.years { display: flex; justify-content: space-between; color: var(--faint-ink); font-size: 0.8rem }
.years span { display: flex; justify-content: center; width: var(--thumb); white-space: nowrap }
.years .shown { color: var(--gold); font-weight: 700 }

@media (width < 30rem) {
  p { font-size: 0.78rem }
}
