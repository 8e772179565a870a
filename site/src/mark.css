.mark { display: inline-block; flex: none; border-radius: 1em; vertical-align: middle }
.short { width: 0.5em; height: 0.5em; background: var(--short) }
.long { width: 0.95em; max-width: 85%; height: 0.36em; background: var(--long) }

@media (forced-colors: active) {
  .mark { background: CanvasText }
}
