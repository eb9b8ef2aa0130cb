// A test's clock can't drive an audio thread, so page tests use this port to say that there's none.
import browser

pub port Speakers {
  are_usable() -> Bool
}

pub data BrowserSpeakers {}

pub BrowserSpeakers is Speakers {
  // A browser has audio worklets only for a page that's on https or localhost.
  fn are_usable(self) -> Bool { window.supports("AudioWorkletNode") }
}
