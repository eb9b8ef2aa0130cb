import ./egg { Egg }
import ./hens { Hen }
import ./sequencer { Sequencer, longest_stretch }
import ./settings { Settings }

// The scene after each of 14 beats. Pip meets Dot on beat 10.
fn scenes() -> List<Scene> {
  var playing = Sequencer(Egg([Hen.pip.cell_on(0), Hen.dot.cell_on(3)]), Settings {})
  var found = List<Scene>()
  playing.obey(:play)
  while found.size < 14 {
    if playing.pass(longest_stretch) is not none { found.push(playing.scene) }
  }

  found
}

// What a cell says after each beat, when the picture is some beats behind.
fn warnings(hen: Hen, step: Int, behind: Size) -> Text {
  played = scenes()
  var signs = ""
  for beat, reported in played {
    signs.add(match warning_for(hen.cell_on(step), played[max(beat - behind, 0)..beat], reported) {
      :calm => "."
      :counting(beats) => "{beats}"
      :too_late => "!"
    })
  }

  signs
}

test warnings {
  :pip, 0, 0   => "......4321...."
  :pip, 0, 1   => "......4321!..."
  :pip, 0, 2   => "......4321!!.."
  :dot, 3, 2   => "......4321!!.."
  :pip, 1, 2   => ".............."
  :olive, 1, 2 => ".............."
}
