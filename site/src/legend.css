.legend {
  display: flex;
  flex-wrap: wrap;
  align-items: center;
  gap: 0.25rem 0.9rem;
  min-height: 2.6rem;
  margin-top: 0.4rem;
  color: var(--muted-foreground);
  font-size: 0.85rem;
}

span { display: flex; align-items: center; gap: 0.4rem }
p { margin: 0; color: var(--foreground); line-height: 1.35 }
