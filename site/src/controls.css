.slider { display: flex; flex-wrap: wrap; justify-content: space-between; gap: 0 0.5rem; }
.slider b { color: var(--primary-text); font-variant-numeric: tabular-nums; }
.slider input { width: 100%; }

.reading { display: grid; align-content: space-between; }
.reading dt { color: #bcd9de; font-size: 0.8rem; line-height: 1.2; }

.reading dd {
  margin: 0;
  color: var(--ink);
  font-size: clamp(0.95rem, 2vw, 1.3rem);
  font-weight: 650;
  font-variant-numeric: tabular-nums;
  white-space: nowrap;
}
