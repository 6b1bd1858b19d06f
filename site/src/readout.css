.readout {
  position: fixed;
  top: 1rem;
  right: 1rem;
  width: 14rem;
  padding: 0.7rem 0.9rem;
  border-radius: 0.9rem;
  background: #0a0d1ab0;
  font-size: 0.85rem;
  font-variant-numeric: tabular-nums;
  pointer-events: none;
}

p, dl, dd { margin: 0; }
dl { display: block; }
dl > div { display: flex; justify-content: space-between; align-items: baseline; }
dt { color: var(--tone, var(--muted-foreground)); font-size: inherit; }

.day dd { font-size: 1.25rem; }

.mood { color: var(--muted-foreground); font-size: 0.75rem; letter-spacing: 0.12em; text-transform: uppercase; }
.sliding { color: white; }
.shedding { color: var(--gold); }

.on-moon { --tone: #d99a6c; }
.in-flight { --tone: #fff1d0; }
.escaped { --tone: #7ea6ea; }

.shares { display: flex; height: 4px; margin: 0.5rem 0; border-radius: 2px; overflow: hidden; }
.shares span { background: var(--tone); }
.total { margin-top: 0.3rem; padding-top: 0.3rem; border-top: 1px solid #fff3; }

.season, .key { margin-top: 0.6rem; color: var(--muted-foreground); font-size: 0.75rem; }
.ramp {
  display: flex;
  justify-content: space-between;
  padding: 9px 0 0.3rem;
  background: linear-gradient(to right, #1b3a8c, #17948f, #e3b53a, #e5392d) top / 100% 6px no-repeat;
}

/* On an upright phone, it has to stay above the circle that the moon turns in, even at its tallest. */
@media (max-width: 640px) and (aspect-ratio < 5/3) {
  .readout {
    inset: 2.6rem 0.5rem auto;
    display: grid;
    grid-template-columns: 1fr auto;
    align-items: baseline;
    gap: 0.2rem 0.5rem;
    width: auto;
    padding: 0.4rem 0.5rem;
    border-radius: 0.6rem;
    line-height: 1.2;
  }

  .day { gap: 0.5rem; }
  .day dd { font-size: 1rem; }
  .shares, .census, .season, .key { grid-column: 1 / -1; margin: 0; }
  .ramp { padding-bottom: 0.1rem; }
  .census { display: flex; justify-content: space-between; }
  .census > div { display: block; }
  .total { margin: 0; padding: 0; border: 0; }
}

@media (max-height: 480px) and (min-aspect-ratio: 5/3) {
  .readout { inset: 0.25rem 0.25rem auto auto; width: var(--side-width); padding: 0.5rem; font-size: 0.75rem; }
  .day dd { font-size: inherit; }
  .mood { letter-spacing: 0; }
}
