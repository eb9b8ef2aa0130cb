.life { display: grid; grid-template-columns: auto 1fr auto; align-items: baseline }
.life > :is(div, p) { grid-column: 1 / -1 }
.life > p { margin: .3rem 0 0; color: var(--yolk); font-size: .9rem; line-height: 1.2 }

/* It has room for two lines, so that nothing moves when Copy link changes its words. */
.full { min-height: 2.5em }

.buttons { display: flex; flex-wrap: wrap; gap: .4rem }
.buttons > :global(button) { flex: 1 1 auto; padding-inline: .5rem; border: 1px solid var(--graphite); background: none }
.offer { margin-top: .4rem }
.copied { color: var(--yolk); font-size: .9rem; text-align: center }

.address { display: grid; grid-template-columns: minmax(0, 1fr) auto; gap: .3rem; margin-top: .4rem }
.address label { grid-column: 1 / -1; color: var(--yolk); font-size: .9rem; font-weight: 400; line-height: 1.2 }

.question { background: var(--pale-slate); color: var(--chalk) }
h3 { margin: 0; font-size: 1.5rem; font-style: italic; font-weight: 400 }
.question p { margin: .4rem 0 1rem }

.replay h2 {
  justify-self: start;
  padding: 0 .6rem;
  border-radius: 8px;
  background: var(--frost);
  color: var(--slate);
  font-weight: 700;
}

.timeline { display: flex; align-items: center; gap: .2rem; margin-bottom: .4rem }
.timeline button { flex: none; border: 0; background: none }
.track { position: relative; flex: 1; min-width: 0 }
.range { display: block; width: 100%; height: 2.4rem; margin: 0 }

/* The middle of the thumb stops half a thumb short of each end. */
.marks { position: absolute; inset: auto 8px 0; pointer-events: none }
.marks i { position: absolute; bottom: 0; width: 2px; height: .6rem; translate: -50%; background: var(--ember) }
.marks .hatching { bottom: -.15rem; width: .7rem; height: .9rem; border: 2px solid var(--ember); border-radius: 50% / 60% 60% 40% 40%; background: var(--yolk) }

@media (max-width: 40rem), (max-width: 68rem) and (max-height: 32rem) {
  .buttons > :global(button) { font-size: .9rem }

  /* One line, so that it fits under the nest on the first screen. */
  .own { grid-template-columns: auto 1fr auto auto }
  .own > .beside { grid-column: auto; margin-left: .6rem }
  .full { min-height: 0 }
}

@media (forced-colors: active) {
  .replay h2 { forced-color-adjust: none; background: CanvasText; color: Canvas }
  .marks i, .marks .hatching { background: CanvasText }
}
