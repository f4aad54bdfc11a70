.box-row { display: flex; gap: clamp(.25rem, 1.2vw, .75rem) }
.box-row > :global(*) { flex: 1 1 0; min-width: 0; max-width: 6rem }

/* A cardboard box with its lid on. */
.carton {
  position: relative;
  display: grid;
  place-content: center;
  justify-items: center;
  width: 100%;
  min-height: 3.75rem;
  aspect-ratio: 1;
  padding-top: .7rem;
  border-radius: 4px 4px 7px 7px;
  background: linear-gradient(var(--lid) 20%, #0002 20% 23%, transparent 23%), var(--cardboard);
  color: var(--stencil);
  font: 700 clamp(1.1rem, 3vw, 1.7rem) / 1 var(--font-heading);
}

.scented { --cardboard: var(--scent); --lid: color-mix(in oklab, var(--scent), black 18%); --stencil: #fff }
.called { outline: 3px solid var(--foreground); outline-offset: 0; z-index: 1 }
.scent { width: .9em; height: .9em; margin-bottom: .1em }

.box-row.compact { gap: .35rem }
.carton.tiny { flex: none; width: 1.8rem; min-height: 1.8rem; padding-top: .3rem; font-size: .9rem }
.tiny.called { outline-width: 2px; outline-offset: 1px }

@media print { .carton { print-color-adjust: exact } }
