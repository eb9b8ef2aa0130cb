/* It has room for its longest text, so that nothing moves under the pointer when that changes. */
.narration { min-height: var(--narration-height, 5.4em); margin: 0; line-height: 1.35 }
.refusal { color: var(--yolk) }

/* It lies over the tip of the egg, where there are no cells. */
.waiting-note { position: absolute; inset: var(--note-top, 0) 0 auto; z-index: 1; pointer-events: none }
.waiting-note p {
  max-width: 15rem;
  margin: 0 auto;
  padding: .15rem .5rem;
  border: 1px dashed var(--dust);
  border-radius: 8px;
  background: var(--slate);
  font-size: var(--note-size, .95rem);
  line-height: 1.15;
  text-align: center;
}

.gauge { display: grid; grid-template-columns: 1fr auto; align-items: baseline; align-content: start }
svg, .tube { grid-column: 1 / -1 }

path { fill: none; stroke: #55625f; stroke-width: 2; stroke-linecap: round }
path.made { stroke: var(--ember); stroke-width: 3 }

.tube { padding: 2px; border: 2px solid var(--graphite); border-radius: 1rem }
.tube div { height: .55rem; border-radius: 1rem; background: var(--yolk); transition: width .3s, background .6s }
.cool b { color: var(--frost) }
.cool .tube div { background: var(--frost) }

@media (forced-colors: active) {
  .tube div, .cool .tube div { forced-color-adjust: none; background: CanvasText; transition: width .3s }
}
