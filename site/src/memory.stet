// The controls for the egg's life, and for a replay of it.
import browser
import icons { Icon }
import router
import widgets/dialog
import ./chalk
import ./egg { cracks_to_hatch }
import ./henhouse
import ./life { Life, most_beats }
import ./links
import ./own_egg
import ./replayer
import ./slider { Slider }

const link_ends = "The link ends at beat {most_beats.with_commas()}."

// That's said in place of other words, so that nothing moves and a full life still fits the window.
live has_copied_full_life = links.is_just_copied and links.was_full

pub view Memory() {
  if replayer.current is some(it) {
    <Replay key={router.fragment()} replayed={it.life}/>
  } else {
    <Own/>
  }
  if links.uncopied is some(address) { <Address address={address}/> }
}

view CopyLink() {
  <button id="copy-link" on.click={links.copy_link()}>"Copy link"</button>
}

view Copied() {
  <span class="copied" aria-live="polite">
    if links.is_just_copied { "Copied" }
  </span>
}

// It isn't a dialog, since the tune goes on and nothing may hide the egg.
view Address(address: Str) {
  fn hide() {
    links.hide_address()
    Window.focus("copy-link")
  }

  <div class="address">
    <label for="address">
      "This browser won't copy the link, so here it is."
      if links.was_full { " {link_ends}" }
    </label>
    <input
      id="address"
      readonly
      autofocus
      value={address}
      on.focus={document.element("input#address").select()}
    />
    <button on.click={hide()}>"Done"</button>
  </div>
}

view Own() {
  <section class="life own" id="life" aria-label="The egg's life">
    <h2>"Life"</h2>
    <Copied/>
    <b>{own_egg.beats_lived.with_noun("beat", "beats")}</b>
    <div class="buttons beside">
      <button id="replay" on.click={henhouse.replay_own()}>"Replay"</button>
      <CopyLink/>
    </div>
    <p class.full={own_egg.has_full_life} aria-live="polite">
      if own_egg.has_full_life {
        "The life is full. "
        if @has_copied_full_life { {link_ends} } else { "The egg plays on, unremembered." }
      }
    </p>
    if own_egg.has_full_life { <NewLife/> }
  </section>
}

view NewLife() {
  var is_asking = false

  fn ask() {
    henhouse.pause()
    @is_asking = true
  }

  fn accept() {
    henhouse.start_new_life()
    Window.focus("play")
  }

  <div class="buttons offer"><button on.click={ask()}>"Start a new life"</button></div>
  if @is_asking {
    <Question
      heading="Start a new life?"
      answer="Start it"
      on.accept={accept()}
      on.cancel={@is_asking = false}
    >
      "Your egg stays as it is. Its old life will be gone unless you've copied its link."
    </Question>
  }
}

view Replay(replayed: Life) {
  task bring_into_sight { Window.scroll("html", 0, 0) }

  fn go_back() {
    henhouse.close_replay()
    links.forget()
    Window.focus("replay")
  }

  <section class="life replay" id="life" aria-label="The replay">
    <h2>"Replaying"</h2>
    <Copied/>
    <b>"{replayer.shown_position.with_commas()} of {replayed.beats().with_commas()}"</b>
    <Timeline replayed={replayed}/>
    <div class="buttons">
      <button on.pointerdown={chalk.note_covered_press(event)} on.click={go_back()}>
        "Back to my egg"
      </button>
      <CopyLink/>
      <CarryOn/>
    </div>
    if replayed.is_full() {
      <p aria-live="polite">
        if @has_copied_full_life { {link_ends} } else { "This life is full." }
      </p>
    }
  </section>
}

view CarryOn() {
  var is_asking = false

  // Slow speakers keep the picture behind, and it's the position that's shown that is meant.
  fn ask() {
    replayer.seek(replayer.shown_position)
    @is_asking = true
  }

  fn accept() {
    replayer.carry_on()
    links.forget()
    Window.focus("play")
  }

  <button on.click={ask()}>"Carry on from here"</button>
  if @is_asking {
    <Question
      heading="Carry on from position {replayer.shown_position.with_commas()}?"
      answer="Carry on"
      on.accept={accept()}
      on.cancel={@is_asking = false}
    >
      "It takes the place of your egg and its life. Later beats and their cracks are gone."
    </Question>
  }
}

view Question(heading: Str, answer: Str, children: view(), on.accept, on.cancel) {
  <dialog.Dialog
    class="question"
    aria-labelledby="question-heading"
    on.close={on.cancel()}
    on.pointerdown={chalk.note_covered_press(event)}
  >
    <h3 id="question-heading">{heading}</h3>
    <p>children()</p>
    <div class="buttons">
      <button autofocus on.click={on.cancel()}>"Cancel"</button>
      <button on.click={on.accept()}>{answer}</button>
    </div>
  </dialog.Dialog>
}

// A long life has more positions than the slider has pixels, so there's a button at each end.
view Timeline(replayed: Life) {
  live at = replayer.shown_position
  live last = replayed.beats()
  live cracks = replayed.cracks()

  <div class="timeline">
    <button class="icon" aria-label="One beat back" on.click={replayer.seek(max(@at - 1, 0))}>
      <Icon name={icons.chevron_left}/>
    </button>
    <div class="track">
      <Slider
        class="range"
        aria-label="Position"
        aria-valuetext="{@at} of {@last}"
        autofocus
        min="0"
        max={@last}
        at={@at}
        on.slide={replayer.seek(value)}
      />
      <div class="marks">
        for (beat, count) in @cracks key beat {
          is_hatching = count == cracks_to_hatch
          <i
            class.hatching={is_hatching}
            role="img"
            aria-label="{if is_hatching { "Hatches" } else { "Cracks" }} on beat {beat}"
            style.left="{F64(beat) * 100.0 / F64(@last)}%"
          ></i>
        }
      </div>
    </div>
    <button class="icon" aria-label="One beat on" on.click={replayer.seek(min(@at + 1, @last))}>
      <Icon name={icons.chevron_right}/>
    </button>
  </div>
}
