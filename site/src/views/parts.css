.app-icon {
  display: inline-grid;
  flex: none;
  place-items: center;
  width: 1.65em;
  height: 1.65em;
  border-radius: 26%;
  background-image: linear-gradient(160deg, #fff3, transparent 60%);
  color: white;
  font-family: var(--font-heading);
  font-weight: 700;
  line-height: 1;
}

.coverage-bar {
  display: inline-grid;
  grid-template-columns: 7rem 2.4rem;
  align-items: center;
  gap: 0.4rem;
  font-variant-numeric: tabular-nums;
  text-align: end;
}

.track { height: 0.5rem; overflow: hidden; border-radius: 1rem; background: var(--border) }
.track > span { display: block; height: 100%; background: var(--primary); transition: width 0.3s }
