.meter { display: flex; flex-wrap: wrap; align-items: center; gap: 0.25rem 0.625rem; font-size: 0.8125rem }
.blocks { display: flex; flex-wrap: wrap; gap: 3px }
.blocks i { box-sizing: border-box; width: 1.25rem; height: 0.625rem; border-radius: 3px }
.safe { background: var(--success-mark) }
.at-risk { border: 1px solid var(--warning-mark); background: repeating-linear-gradient(135deg, var(--warning-mark) 0 2px, transparent 2px 4px) }
.missing { border: 1.5px dashed var(--destructive) }
.badge { flex: none }
