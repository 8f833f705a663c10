/* There's room for the longest remark, so that the grid doesn't move in the middle of a drag. */
.remark {
  --tone: #3d9cc0;
  display: flex;
  align-items: center;
  gap: 0.4rem;
  min-height: 4.4rem;
  padding: 0.2rem 0.9rem;
  border-radius: 10px;
  background: color-mix(in srgb, var(--tone) 13%, var(--sheet));
}

.tone-advice { --tone: #e9a800 }
.next { min-width: 6rem }
.tone-trouble { --tone: var(--spill) }
.tone-triumph { --tone: #2fa84f; font-weight: 600 }
p { flex: 1; margin: 0; font-size: 0.95rem; line-height: 1.35 }

@container (max-width: 44rem) {
  .remark { min-height: 5.2rem }
  p { font-size: 0.85rem }
}

@container (max-width: 34rem) {
  .remark { flex-wrap: wrap; align-content: space-between; justify-content: end; gap: 0; min-height: 8.5rem; padding: 0.5rem 0.6rem }
  p { flex-basis: 100% }
}
