// A link holds a whole life after its #, which a browser never sends to the server.
import browser
import router
import ./henhouse
import ./packing
import ./relay
import ./replayer

// Whether the last link was refused. That's said until something is played or replayed.
pub var was_refused = false

// The address to show, if the browser wouldn't copy it.
pub var uncopied: Text? = none
pub live is_just_copied = confirm_copy.running

// Whether the last link was to a full life, which leaves out all that came after.
pub var was_full = false

pub action copy_link() {
  restart if running

  linked = henhouse.whole_life()
  address = "{window.origin}/#{packing.pack(linked)}"
  is_copied = await Clipboard.write(address)
  @was_full = linked.is_full()
  @uncopied = if is_copied { none } else { address }
  if is_copied { confirm_copy() }
}

action confirm_copy() {
  restart if running

  await sleep(3s)
}

pub fn hide_address() { @uncopied = none }

task drop_address {
  restart on replayer.is_open, router.fragment()

  hide_address()
}

// So that a reload opens the person's own egg.
pub fn forget() {
  if not router.fragment().is_empty() { router.replace("/") }
}

task follow_address {
  restart on router.fragment()

  loop {
    await open(router.fragment())

    // The same link may be pasted again.
    await Window.wait_for(["popstate"])
  }
}

fn open(text: Text) {
  if text.is_empty() { return henhouse.close_replay() }
  await henhouse.come_to_rest()
  if packing.unpack(text) is some(linked) and linked.could_be_lived() {
    replayer.open(linked)
  } else {
    henhouse.close_replay()
    @was_refused = true
    forget()
    Window.scroll("html", 0, 0)
  }
}

task drop_refusal {
  run while @was_refused and (relay.is_asked_to_play or replayer.is_open)

  @was_refused = false
}
