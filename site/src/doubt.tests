import ./answer { waits_for }
import ./evidence { objections }
import ./game { Game }
import ./helpers { after_hearing, make_move }
import ./levels { Level, WildNumber }
import ./notation { links_of }
import ./puzzle { Puzzle }

fn pairs_after(level: Level, plan: Str) -> Pairs { after_hearing(level, plan).clues().pairs() }

test "the original alone leaves most pairs in doubt" {
  levels: List<Level> = [
    :band(:pip), :band(:mabel), :band(:maestro), :wild(1), :wild(98), :wild(578),
  ]
  expect levels.map(level => pairs_after(level, "").in_doubt.size) == [6, 10, 41, 25, 32, 32]
}

test "a delay that vanishes still rules a pair out" {
  pairs = pairs_after(:band(:mabel), "B4")
  expect pairs.in_doubt.size == 9 and pairs.is_ruled_out(links_of("BC")[0])
  expect pairs_after(:band(:mabel), "B4 B12").in_doubt == links_of("AB AC AD AE DE")
  expect pairs_after(:band(:mabel), "B4 B12 A12").in_doubt == links_of("DE")
}

test "three takes settle Maestro" {
  expect pairs_after(:band(:maestro), "B9+D10 A4+H15 C19").in_doubt.is_empty()
}

test "each take is credited with the pairs that it settled" {
  clues = after_hearing(:band(:pip), "C9 A1+B8 D2").clues()
  expect settled_by_each(clues.original, clues.takes) == [0, 1, 5, 0]
}

fn all_pairs(feet: Size) -> List<Link> {
  var pairs = List<Link>()
  for follower in 0..feet {
    for leader in 0..follower { pairs.push(Link { leader, follower }) }
  }

  pairs
}

fn picked(pairs: [Link], bits: Int) -> List<Link> {
  var links = List<Link>()
  for index, pair in pairs {
    if (bits >> index) % 2 == 1 { links.push(pair) }
  }

  links
}

// The slow model, which tries every whole drawing as Check would.
fn pairs_by_trying_all(game: Game) -> Pairs {
  pairs = all_pairs(game.puzzle.feet())
  var drawings = List.filled_by(1 << pairs.size, bits => picked(pairs, bits))
  for number in 0..game.takes.size {
    heard = game.heard(number)
    drawings.retain(drawing => objections(drawing, game.puzzle.times, heard).is_empty())
  }

  var found = Pairs {}
  for pair in pairs {
    joining = drawings.count(drawing => waits_for(drawing, pair.follower, pair.leader))
    if joining == drawings.size {
      found.certain.push(pair)
    } else if joining > 0 {
      found.in_doubt.push(pair)
    }
  }

  found
}

// Any links between five feet. Their pauses are short, so that strikes often tie.
fn five_feet(bits: u16, stumble: [u8; 5]) -> Puzzle? {
  links = picked(all_pairs(5), bits)
  cure = List.filled_by(5, foot => {
    foot
      - (links.filter(link => link.follower == foot).map(link => link.leader + 1).max() else 0)
      + 1
  })

  Puzzle.checked(links, stumble.map(pause => 1 + Int(pause % 4)), cure)
}

expect five_feet(each(u16(0), 0x155, 0x3ff), [1, 0, 3, 0, 2]) is not none

type Plan = List<[(u8, u8); 2]> where it.size <= 4

test "the pairs are those that trying every drawing gives" (
  bits: u16,
  stumble: [u8; 5],
  plan: Plan,
) {
  var game = Game(five_feet(bits, stumble) else return)
  expect game.clues().pairs() == pairs_by_trying_all(game)
  var in_doubt: List<Int> = [10, pairs_by_trying_all(game).in_doubt.size]
  for holds in plan {
    make_move(edit game, :listen(holds))
    expected = pairs_by_trying_all(game)
    expect game.clues().pairs() == expected
    if game.takes.size == in_doubt.size { in_doubt.push(expected.in_doubt.size) }
  }

  expect settled_by_each(game.puzzle.times, game.clues().takes)
    == List.filled_by(game.takes.size, number => in_doubt[number] - in_doubt[number + 1])
}

test "no notebook misleads about a wild centipede" (number: WildNumber, plan: Plan) {
  var game = Game(Level.wild(number).puzzle())
  for holds in plan { make_move(edit game, :listen(holds)) }
  pairs = game.clues().pairs()
  for pair in all_pairs(game.puzzle.feet()) {
    is_joined = waits_for(game.puzzle.links, pair.follower, pair.leader)
    expect if is_joined { not pairs.is_ruled_out(pair) } else { not pairs.certain.has(pair) }
  }
}
