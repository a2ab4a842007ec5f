import ./game { Game }

test "a sound save that's read a part at a time is the same save" (progress: Progress) {
  expect Progress.salvaged(read_wreck(json.encode(progress))) == progress
  expect read_save(json.encode(progress)) == progress
}

test "whichever character is changed or dropped, a save that passes as sound has every entry" {
  var progress = Progress()
  for level in [Level.band(:pip), :wild(43)] {
    expect progress.record(level, Game(level.puzzle()), Game(level.puzzle()))
  }

  save = json.encode(progress)
  for at in 0..save.size {
    for wrong in ["", "x", "0", " ", ",", "[", "]", "\{", "}"] {
      sound = read_save(save[..at] + wrong + save[at + 1..]) else continue
      expect json.encode(sound).split_text("best_stars").list().size == 3
    }
  }
}

test "no piece of a save that's cut short is guessed at" (progress: Progress, cut: Size) {
  save = json.encode(progress)
  expect read_wreck(save.first_bytes(cut % save.size)) == Wreck {}
}
