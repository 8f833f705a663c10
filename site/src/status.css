/* There's room for the longest remark, so that the grid doesn't move mid-turn (steady.stet). */
.remark {
  --tone: #3d9cc0;
  display: flex;
  align-items: center;
  gap: 0.4rem;
  min-height: 4.4rem;
  padding: 0.2rem 0.9rem;
  border-radius: 10px;
  background: color-mix(in srgb, var(--tone) 13%, var(--sheet));
}

.next { min-width: 6rem }

/* These are stacked, to leave the longest hint its three lines. */
.asides { display: grid; gap: 2px }
.asides button { height: 1.6rem; min-height: 0; padding: 0 0.5rem }

.tone-advice { --tone: #e9a800 }
.tone-trouble { --tone: var(--spill) }
.tone-triumph { --tone: #2fa84f; font-weight: 600 }
p { flex: 1; margin: 0; font-size: 0.95rem; line-height: 1.35 }

@container (max-width: 44rem) {
  .remark { min-height: 5.2rem }
  p { font-size: 0.85rem }
}

@container (max-width: 34rem) {
  .remark { flex-wrap: wrap; align-content: space-between; justify-content: end; gap: 0; min-height: 8.5rem; padding: 0.5rem 0.6rem }
  p { flex-basis: 100% }
  .asides { display: flex; gap: 0.4rem; margin-inline: 0.2rem }
  .asides button { height: auto; min-height: 2.25rem; padding: 0 0.75rem }
}
