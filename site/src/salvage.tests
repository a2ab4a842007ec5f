import ./progress { Progress }

test "a sound save that's read a part at a time is the same save" (progress: Progress) {
  expect Progress.salvaged(read_wreck(json.encode(progress))) == progress
}

test "no piece of a save that's cut short is guessed at" (progress: Progress, cut: Size) {
  save = json.encode(progress)
  expect read_wreck(save.first_bytes(cut % save.size)) == Wreck {}
}
