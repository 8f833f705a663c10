.reach { height: var(--reach-height) }

.which { display: flex; align-items: center; gap: 0.4rem; padding-right: 0.5rem }
.which b { width: 0.9rem }
.width { flex: 1; border-block: 1.5px solid #a48c64; box-sizing: content-box; background: var(--water) }
.capacity { min-width: 1.7rem; font-weight: 600; text-align: center }

.cell { display: grid; grid-template-columns: 100%; place-items: center; cursor: pointer }
.layers { position: absolute; inset: 0; display: flex; flex-direction: column-reverse; opacity: 0.4 }
.layers div { background: var(--farmer) }
.load { position: relative; font-size: 0.85rem }
.sent { position: absolute; right: 1px; bottom: 1px; color: inherit; font-size: 0.65rem; font-weight: 700; line-height: 1 }

.clash { background: var(--spill); color: white; font-weight: 700 }
.clash .layers { display: none }
.clash .load::after { content: "!" }

.served { display: flex; flex-wrap: wrap; align-content: center; gap: 2px; max-width: 4rem; padding-left: 0.75rem }
.served i { width: 10px; height: 10px; border-radius: 50%; background: var(--farmer) }

@container (max-width: 34rem) {
  .which { padding-right: 0.2rem }
  .capacity { min-width: 1.25rem }
  .sent { right: 0; bottom: -2px; border-radius: 3px; background: var(--sheet); color: var(--foreground) }
  .served { gap: 1px; padding-left: 4px }
  .served i { width: 5px; height: 5px }
}
