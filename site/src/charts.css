.meter { display: grid; gap: .3rem; --tone: var(--muted-foreground) }
.meter.met { --tone: var(--success) }
.meter.fell_short { --tone: var(--warning) }
.meter small { color: var(--tone) }
.track { position: relative; height: .6rem; border-radius: 1rem; background: var(--accent) }
.fill { display: block; height: 100%; border-radius: inherit; background: var(--tone) }
.mark { position: absolute; inset-block: -.25rem; width: 2px; margin-left: -1px; background: var(--foreground) }

figure { display: grid; gap: .5rem; margin: 0 }
figcaption { justify-content: center; --gap: 1rem; color: var(--muted-foreground); font-size: .85rem }
.finds { --tone: var(--success) }
.false-alerts { --tone: var(--destructive) }

/* False alerts are striped, for those who can't tell red from green. */
.finds { --paint: var(--tone) }
.false-alerts { --paint: repeating-linear-gradient(135deg, var(--tone) 0 4px, color-mix(in oklab, var(--tone), white 35%) 4px 6px) }
.legend::before { content: ""; display: inline-block; width: .75em; height: .75em; margin-right: .4em; border-radius: 2px; background: var(--paint) }

.chart { display: flex; margin: 0; padding: 0 }
.chart li { display: grid; flex: 1 1 0; justify-items: center; gap: .3rem; min-width: 0; margin: 0; padding: 1.4rem 0 .4rem; border-radius: var(--radius) }
.chart .favored { background: var(--destructive-soft) }
.bars { display: flex; align-items: end; gap: 3px; height: 4.5rem }
.bars > span { position: relative; width: .85rem; min-height: 2px; border-radius: 3px 3px 0 0; background: var(--paint) }
.bars b { position: absolute; bottom: 100%; left: 50%; translate: -50%; color: var(--tone); font-size: .8rem; white-space: nowrap }
.bars .none { background: var(--accent) }
.bars .none b { opacity: 0 }

@media print { * { print-color-adjust: exact } }
