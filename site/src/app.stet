import icons { Icon }
import widgets/shortcuts
import widgets/tooltips
import ./board { Board }
import ./choices { Choices }
import ./forecast { Forecast }
import ./henhouse
import ./memory { Memory }
import ./miming { MimingNotice }
import ./new_egg { NewEgg }
import ./own_egg
import ./relay
import ./replayer
import ./shelf
import ./speakers { BrowserSpeakers, Speakers }
import ./story { Gauges, Narration, WaitingNote }
import ./title { Title }

with Speakers = BrowserSpeakers {}

view Page() {
  var keys = shortcuts.Listener()
  live commands = [shortcuts.Command { id: 0, label: "Play or pause", keys: "p" }]

  // A replay's controls take more room, and so does Start a new life.
  live is_crowded = replayer.is_open or own_egg.has_full_life

  // Shortcuts usually leave a list its letters, but nothing here is typed, and P would choose Peep.
  fn press_key(event: KeyEvent) {
    if @keys.press(KeyEvent { ..event, in_text_field: false }, @commands) is none { return }
    if not event.repeat { henhouse.play_or_pause() }
  }

  <main
    class="dark"
    class.replaying={replayer.is_open}
    class.crowded={@is_crowded}
    on.keydown={press_key(event)}
  >
    <div class="telling">
      <Title/>
      <Narration/>
      <div class="transport"><PlayButton/><NewEgg key={replayer.is_open}/></div>
      <MimingNotice/>
      if shelf.has_unsaved_beats {
        <p class="alert warning" role="alert">
          "The latest beats couldn't be saved on this device."
        </p>
      }
    </div>
    <div class="memory"><Memory/></div>
    <div class="stage"><Board/><WaitingNote/></div>
    <div class="gauges"><Gauges/><Forecast/></div>
    <div class="choices"><Choices/></div>
    <tooltips.Tooltips/>
  </main>
}

view PlayButton() {
  <button
    id="play"
    class="primary"
    data-tip="Play or pause"
    data-tip-keys="P"
    aria-keyshortcuts="P"
    on.click={henhouse.play_or_pause()}
  >
    if relay.is_asked_to_play {
      <Icon name={icons.pause}/>
      "Pause"
    } else {
      <Icon name={icons.play}/>
      "Play"
    }
  </button>
}
