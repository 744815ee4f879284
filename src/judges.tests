import ./helpers { all_red, exhibit_of, hull_of }

fn scores_of(drawing: Str) -> List<Size> {
  Judge.all.map(judge => judge.score(hull_of(drawing), all_red))
}

test "the untouched ship has full marks, and an empty dock has none" {
  expect scores_of("ABCDE/FGHIJ/KLMNO") == [15, 15, 15]
  expect scores_of("...../...../.....") == [0, 0, 0]
}

test "a perfect copy in new timber pleases only the pattern judge" {
  expect scores_of("+++++/+++++/+++++") == [0, 0, 15]
  expect scores_of("*****/*****/****+") == [0, 0, 1]
}

test "shuffling the original planks upsets only the section judge" {
  expect scores_of("ACEGI/KMODB/HJLNF") == [15, 1, 15]
}

test "the pattern judge compares each berth with its own paint" {
  var pattern = all_red
  pattern[1] = :blue
  expect Judge.pattern.score(hull_of("A*.../...../....."), pattern) == 2
  expect Judge.pattern.score(hull_of("*B.../...../....."), pattern) == 0
}

test "the judges can disagree, and the most votes win" {
  exhibit = exhibit_of("ABC++/+++++/+++++", "DE.../..KL./.O...")
  expect Judge.all.map(judge => exhibit.vote(judge)) == [:rebuild, :repair, :repair]
  expect exhibit.votes() == Tally { repair: 2, rebuild: 1 } and exhibit.votes().leader() == :repair
}

test "a judge whose own test is level abstains, however the others stand" {
  exhibit = exhibit_of("A+C++/+++++/+++++", "DE.../...../.....")
  expect exhibit.vote(:timber) is none
  expect exhibit.votes() == Tally { repair: 1, rebuild: 1 } and exhibit.votes().leader() is none
}

test "no judge favors a dock" (first: Hull, second: Hull, pattern: Pattern, judge: Judge) {
  vote = Exhibit { pattern, repaired: first, rebuilt: second }.vote(judge)
  swapped = Exhibit { pattern, repaired: second, rebuilt: first }.vote(judge)
  expect swapped == vote.map(dock => dock.other())
}

test "a judge points to as many planks as they count" (hull: Hull, pattern: Pattern, judge: Judge) {
  expect judge.evidence(hull, pattern).size == judge.score(hull, pattern)
}
