.toolbar {
  position: fixed;
  inset: auto 0.5rem 1rem;
  display: flex;
  flex-wrap: wrap;
  justify-content: center;
  align-items: center;
  gap: 0.3rem 0.5rem;
  width: fit-content;
  margin-inline: auto;
  padding: 0.4rem;
  border: 1px solid #fff2;
  border-radius: 0.9rem;
  background: #0a0d1ad0;
}

.spin, .switch, .ground { display: flex; align-items: center; gap: 0.6rem; margin: 0 0.5rem; }
.spin :global(input) { width: 10rem; touch-action: none; }
.icons { display: flex; gap: 0.25rem; }

.hint {
  position: absolute;
  inset: auto 0 100%;
  margin: 0 0 0.5rem;
  color: #fffc;
  font-size: 0.85rem;
  text-align: center;
  text-shadow: 0 0 6px black, 0 0 3px black;
  pointer-events: none;
}

/* Where room is short, the tools and the ground shrink, since another row would cover the moon. */
@media (max-width: 1199px), (max-height: 480px), (pointer: coarse) {
  .tools button { flex-direction: column; gap: 0; height: auto; padding: 0.25rem 0.5rem; font-size: 0.75rem; }
  .ground { flex-direction: column; align-items: stretch; gap: 0; margin: 0; font-size: 0.75rem; line-height: 1.1; text-align: center; }
  .ground .segmented { padding: 0; }
  .ground button { flex: auto; height: 2rem; min-height: 0; padding: 0 0.5rem; font-size: inherit; }
  .ground [aria-pressed=true] { box-shadow: inset 0 0 0 1px var(--gold); color: var(--gold); }
  .spin :global(input) { width: 7rem; }
}

/* On an upright phone, the hint has to stay below the circle that the moon turns in. */
@media (max-width: 480px) {
  .toolbar { bottom: 0.5rem; column-gap: 0.25rem; }
  .spin :global(input) { width: min(10rem, 38vw); }
  .icons { gap: 0; }
  .hint { margin-bottom: 0.25rem; font-size: 0.75rem; line-height: 1.2; }
}

@media (max-height: 480px) and (min-aspect-ratio: 5/3) {
  .toolbar {
    inset: auto auto 0.25rem 0.25rem;
    gap: 0.1rem;
    width: var(--side-width);
    padding: 0.25rem;
    font-size: 0.8rem;
  }

  .tools, .ground, .spin, .icons { width: 100%; }
  .icons { gap: 0; }
  .icons button { flex: 1; width: 0; min-width: 0; padding: 0; }
  .tools button { flex: 1; padding-inline: 0; }
  .ground button { padding: 0; }
  .spin, .switch { gap: 0.4rem; min-height: 2rem; margin: 0; padding-inline: 0.25rem; }
  .spin :global(input) { flex: 1; width: 0; }
  .hint { margin-bottom: 0.25rem; font-size: 0.75rem; line-height: 1.2; }
}
