import ./egg { Egg }
import ./hens { Hen }
import ./sequencer { Sequencer, longest_stretch }
import ./settings { Settings }

// Dot 4 is pressed after one of seven beats, and this is how it looks after each of them, when the
// picture is some beats behind. `chalked` has the hens whose fourth cell starts with chalk.
fn looks(chalked: [Hen], pressed_after: Int, behind: Size) -> Text {
  cell = Hen.dot.cell_on(3)
  var playing = Sequencer(Egg(chalked.map(hen => hen.cell_on(3))), Settings {})
  var played = List<Scene>(), found = List<Text>()
  playing.obey(:play)
  while played.size < 7 {
    if playing.pass(longest_stretch) is none { continue }
    if played.size + 1 == pressed_after {
      playing.obey(:change(:mark(cell, not chalked.has(:dot))))
    }

    found.push(look_of(cell, played[max(played.size - behind, 0)..], playing.scene).name)
    played.push(playing.scene)
  }

  found.join(" ")
}

test looks {
  [], 3, 2     => "empty empty ordinary ordinary ordinary ordinary ordinary"
  [], 4, 0     => "empty empty empty firming ordinary ordinary ordinary"
  [], 4, 2     => "empty empty empty faint faint firming ordinary"
  [:pip], 3, 0 => "empty empty faint firming ordinary ordinary ordinary"
  [:pip], 3, 2 => "empty empty faint faint faint firming ordinary"
  [:dot], 3, 2 => "ordinary ordinary empty empty empty empty empty"
  [:dot], 5, 0 => "ordinary ordinary ordinary ordinary empty empty empty"
  [:dot], 5, 2 => "ordinary ordinary ordinary ordinary fading fading empty"
}
