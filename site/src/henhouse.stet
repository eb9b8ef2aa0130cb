// The page's link to the sequencer. The views draw `scene`, and change it only by commands.
//
// The page keeps the sequencer itself until the audio thread has loaded, and then hands it over.
// From then on it draws only the copies that come back, so it can't show a tune that isn't the one
// that's playing.
import browser
import sound
import storage
import ./egg { Beat }
import ./hens { Cell }
import ./life { Life }
import ./looks { Look, look_of }
import ./replay
import ./saving { Saved, packed_life }
import ./sequencer { Change, Command, Samples, Scene, Sequencer, longest_stretch, sample_rate }
import ./settings { Percent, Settings }
import ./shelf
import ./speakers { Speakers }
import ./synth { Synth }
import ./warnings { Warning, springs_a_clash, warning_for }

type Output = not_started | aloud(AudioContext) | silent

live other_windows = storage.watch(shelf.slot_key, on.outside_change: follow_save())

var output = Output.not_started

// The sequencer, or once that's handed over, the last copy of it that came back.
var newest = shelf.newest.restore()
var is_handed_over = false

// The beats that led to that one. The page remembers them, so the audio thread has no more to do.
pub var life = shelf.newest.restore_life()
var packed = shelf.newest.life

// The scenes before that one which slow speakers haven't got past, from the oldest.
var held: List<Scene> = []

// Commands that the audio thread hasn't answered yet.
var outbox: List<Command> = []
live has_news = not @is_handed_over or not @outbox.is_empty()

// This copy has heard them already. The controls go by it, so that a second press builds on the
// first even before that has come back from the audio thread.
live asked = after_hearing(@newest, @outbox)

// A change is saved as it's made, so each later save has to have it too.
live own = Saved(@asked.scene, life: @packed)

// While a replay is open, the sequencer plays that, and the person's own egg waits on the shelf.
pub var replayed: Life? = none
var volume_before_replay: Percent? = none

// The picture keeps time with the ear, but the chalk and the warnings of a clash go by `latest`.
pub live latest = @newest.scene
pub live scene = @held.first() else @latest
pub live egg = @scene.egg
pub live is_replaying = @replayed is not none
pub live shown_position = if @replayed is some(it) { replay.number_of(it, @scene) } else { 0 }

pub live chosen = if @is_replaying {
  Settings { ..@scene.settings, volume: @asked.scene.settings.volume }
} else {
  @asked.scene.settings
}

pub live is_asked_to_play = @asked.scene.is_playing
pub live is_silent = @output is :silent

fn after_hearing(take sequencer: Sequencer, commands: [Command]) -> Sequencer {
  for command in commands { sequencer.obey(command) }
  sequencer
}

pub fn coming(count: Size) -> List<Beat> {
  it = @replayed else return @latest.egg.coming(count)
  it.coming(replay.number_of(it, @latest), count)
}

pub fn has_chalked(cell: Cell) -> Bool { @asked.scene.egg.chalked.has(cell) }

pub fn look(cell: Cell) -> Look { look_of(cell, @held, @latest) }

pub fn warning(cell: Cell) -> Warning { warning_for(cell, @held, @latest) }

pub fn send(command: Command) {
  if @is_replaying and not replay.allows(command) { return }
  if @is_replaying or command is :pause { return deliver(command) }

  // It builds on the newest egg, and is saved before this window has any chance to be frozen.
  follow_save()
  before = copy @own
  deliver(command)
  if command is :lay(_) { keep(Life {}) }
  if @own != before or command is :lay(_) or not shelf.can_save_beats { shelf.save_change(@own) }
}

fn deliver(command: Command) {
  if command is :play | :change(:voice(_, _)) { start_sound() }
  if @is_handed_over { return @outbox.push(command) }
  @newest.obey(command)

  // The audio thread hears a voice again, so that the hen still tries it out.
  if @output is :aloud(_) and command is :change(:voice(_, _)) { @outbox.push(command) }
}

// No change comes between beats unless the page sends it, so `before` is all that's needed.
fn remember(before: Scene, beats: Size) {
  if beats == 0 or @is_replaying { return }
  if not @life.is_full() {
    @life.remember(before.egg, before.settings, beats)
    @packed = packed_life(@life)
  }

  shelf.save_beats(@own, beats)
}

fn keep(take other: Life) {
  @packed = packed_life(other)
  @life = other
}

pub fn change(what: Change) { send(:change(what)) }

pub fn play_or_pause() {
  if @is_asked_to_play { return send(:pause) }
  if @replayed is some(it) and replay.number_of(it, @latest) == it.beats() {
    if it.beats() == 0 { return }
    seek(0)
  }

  send(:play)
}

// The life that's being replayed, or else the egg's, with the changes since its last beat.
pub fn whole_life() -> Life {
  if @replayed is some(it) { return it }
  var whole = copy @life
  whole.catch_up(@asked.scene.egg, @asked.scene.settings)
  whole
}

// A beat may be on its way back from the audio thread, and that belongs to the egg and its life.
pub fn come_to_rest() {
  loop {
    send(:pause)
    await until not @is_handed_over or @outbox.is_empty()
    if not @latest.is_playing { return }
  }
}

pub action replay_own() {
  skip if running

  await come_to_rest()
  open_replay(whole_life())
  play_or_pause()
}

pub fn open_replay(take opened: Life) {
  if not @is_replaying { @volume_before_replay = @chosen.volume }
  cut_to(replay.open_at(opened, 0, @chosen.volume))
  @replayed = opened
}

pub fn seek(number: Int) {
  if @replayed is some(it) { cut_to(replay.open_at(it, number, @chosen.volume)) }
}

// A new volume is saved only now, since any save pauses the other windows.
pub fn close_replay() {
  volume = @volume_before_replay else return
  new_volume = @chosen.volume
  follow_save()
  cut_to(shelf.newest.restore())
  (@replayed, @volume_before_replay) = (none, none)
  take_up_life(shelf.newest)
  if new_volume != volume { change(:volume(new_volume)) }
}

// The one way that a replay changes the person's egg.
pub fn carry_on() {
  it = @replayed else return
  keep(it.up_to(@shown_position))
  seek(@shown_position)
  (@replayed, @volume_before_replay) = (none, none)
  shelf.save_change(@own)
}

// The egg stays just as it stands. Another window may have done away with the full life already.
pub fn start_new_life() {
  follow_save()
  if @is_replaying or not @life.is_full() { return }
  send(:pause)

  // A beat that's on its way back from the audio thread would be taken for the new life's first.
  if @latest.is_playing { take_back() }
  keep(Life {})
  shelf.save_change(@own)
}

// Puts in another sequencer, and shows it at once.
fn cut_to(take sequencer: Sequencer) {
  take_back()
  move_on_at.stop()
  @held = []
  @newest = sequencer
}

fn take_up_life(save: Saved) {
  if save.life != @packed { (@life, @packed) = (save.restore_life(), save.life) }
}

// A browser allows sound only after a click or a key press. If it has failed before, it's tried
// again, but not in the middle of a tune, which would have to wait for it.
action start_sound() {
  overlap if running

  if @output is not :aloud(_) and not @latest.is_playing {
    if not Speakers.are_usable() { return go_silent() }
    made = AudioContext(sample_rate: sample_rate, latency_hint: :balanced) catch _ {
      return go_silent()
    }

    @output = :aloud(made)
  }

  if @output is :aloud(context) {
    await context.resume() catch _ { go_silent() }
  }
}

action go_silent() {
  overlap if running

  failed = replace(edit @output, :silent)
  take_back()
  if failed is :aloud(context) {
    await context.close() catch _ {}
  }
}

// Makes `newest` the sequencer again, in place of the audio thread's.
fn take_back() {
  @is_handed_over = false
  for command in replace(edit @outbox, []) { @newest.obey(command) }
}

task play_aloud {
  run while @output is :aloud(_)

  :aloud(context) = @output else return

  // It's paused, so that it plays nothing before the handover.
  start = Sequencer(@latest.egg, @latest.settings)
  var (node, kept) =
    await sound.keep(context, () => Synth(start), Synth.fill, channels: 2) else return go_silent()
  node.connect(context.destination)

  // A phone takes the sound away for a call, and Play asks for it back.
  context.on_statechange(_ => if context.state != :running { send(:pause) })

  loop {
    await until @latest.is_playing or @has_news
    handed: (Sequencer, Life?)? = if @is_handed_over { none } else { (@newest, @replayed) }
    @is_handed_over = true
    commands = copy @outbox
    reply = await kept.run((edit it) => {
      if handed is some((sequencer, replaying)) { it = Synth(sequencer, replaying: replaying) }
      for command in commands { it.obey(command) }
      it.sequencer
    })

    // If the page took the sequencer back meanwhile, or does so now, this reply is out of date.
    if reply.scene != @latest { follow_save() }
    if not @is_handed_over { continue }
    before = copy @latest
    is_replaced = @outbox.any(command => command is :lay(_))
    @outbox.remove_range(0, commands.size)
    if reply.scene != @latest {
      // What's done during a pause has no sound to wait for.
      delay = if @latest.is_playing or reply.scene.is_playing { lag(context) } else { 0ms }
      @held.push(@latest)
      @newest = reply
      move_on_at(Clock.monotonic() + delay)
    }

    if not is_replaced {
      remember(before, reply.scene.egg.next_beat - before.egg.next_beat)
    }

    // A command doesn't wait for the timer, which can take a second or more in a hidden tab.
    await race(() => await sleep(8ms), () => { await until @has_news })
  }
}

// How far the ear would be behind the eye, which is a lot with wireless headphones. Asking for a
// scene and drawing it take up about 20 ms of that.
fn lag(context: AudioContext) -> Duration {
  heard_until = context.get_output_timestamp().context_time else context.current_time
  Duration.from_ms(((context.current_time - heard_until) * 1000.0 - 20.0).to_int_clamped(0, 400))
}

action move_on_at(due: MonotonicTime) {
  queue if running

  if Clock.monotonic() < due { await sleep(due - Clock.monotonic()) }
  _ = @held.remove(0)
}

task play_silently {
  run while @is_silent and @latest.is_playing

  var last_frame = await Window.next_frame()
  loop {
    now = await Window.next_frame()
    samples = ((now - last_frame) * F64(sample_rate) / 1000.0).round()
    pass_here(samples.to_int_clamped(0, longest_stretch))
    last_frame = now
  }
}

fn pass_here(samples: Samples) {
  if @replayed is some(it) { return replay.pass(it, edit @newest, samples) }
  if @newest.is_due(samples) { follow_save() }
  before = @latest
  if @newest.pass(samples) is not none { remember(before, 1) }
}

// There's one egg, so a tab takes up what another has saved, and leaves the playing to that one. A
// Play that hasn't had its first beat yet outlasts another's beats, unless they spring a clash on
// it.
fn follow_save() {
  news = shelf.look() else return
  if @is_replaying { return }
  restored = shelf.newest.restore()
  keeps_play = news == :beats
    and @is_asked_to_play
    and @latest.heard is none
    and not springs_a_clash(@latest.egg, restored.scene.egg)

  // Any changes in the outbox have been saved already, so this save has them or came after them.
  take_back()
  @newest = restored
  take_up_life(shelf.newest)
  if keeps_play { @newest.obey(:play) }
}

// Nobody can see a cell tremble in a hidden tab, so nothing should crack there. A browser may
// freeze it too, and it then misses what other tabs save.
task watch_visibility {
  document.on("freeze", _ => send(:pause))
  document.on("resume", _ => follow_save())
  loop {
    await Window.wait_for(["visibilitychange"])
    if Window.is_visible() { follow_save() } else { send(:pause) }
  }
}
