// Tunes to begin an egg with.
import ./egg { Egg }
import ./hens { Hen }

// `rows` draws the egg from the top down, with an x for each chalked cell.
pub table Tune | title: Str      | about: Str                                   | rows: Str {
  strut        | "Morning strut" | "Tidy for seventeen beats."                  | "....x ...x... ........x .x........ .......x... .....x.. x....."
  lullaby      | "Lullaby"       | "Five hens who get along, for a while."      | "..... ....x.. .x....... ...x...... .........x. ......x. ......"
  squabble     | "Squabble"      | "Feathers everywhere. It hatches by itself." | "x.x.. .x..x.x x..x.x.x. .x.x..x.xx x.x..x.x..x .x..x.xx x..x.x"
  blank        | "Clean shell"   | "No chalk but your own."                     | "..... ....... ......... .......... ........... ........ ......"
}

pub fn Tune.egg(self) -> Egg {
  rows = @rows.split(' ').list()
  Egg(Hen.all.flat_map(hen => hen.row().filter(cell => rows[Int(hen)][cell.step] == 'x')))
}
