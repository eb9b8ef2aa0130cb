// The controls for the egg's life.
import ./henhouse

pub view Memory() {
  <div class="life" id="life">
    <h2>"Life"</h2>
    <b>{henhouse.life.beats().with_noun("beat", "beats")}</b>
    <p aria-live="polite">
      if henhouse.life.is_full() { "The life is full. The egg plays on, unremembered." }
    </p>
  </div>
}
