import codec
import sha256
import ./helpers { finish_at_random }
import ./words

// Every plank that's laid or salvaged in a session's first two contests, and where each ends up.
fn record_of(seed: u64, skill: Skill) -> Text {
  var app = App { ..App.new(seed), skill }, rng = random.new(seed), record = ""
  for dock in Dock.all {
    app.start(dock)
    :contest(bout) = edit app.scene else panic("a contest has started")
    finish_at_random(edit bout, edit rng)
    for turn in bout.history { record.add("{words.deed_text(turn.deed, is_done: true)}\n") }
    for built in Dock.all {
      record.add(bout.game.hull(built).map(held => held?.name() else ".").join(" "))
    }
  }

  record
}

fn digest_of(seed: u64, skill: Skill) -> Text {
  codec.hex(sha256.sha256(record_of(seed, skill))[..6])
}

// These were recorded before there were matches.
test "with the same seed and moves, a single contest plays out as it always has" {
  set_time_limit(120s)
  expect digest_of(1, :apprentice) == "76ba000287dd"
  expect digest_of(2, :apprentice) == "1cdb74193952"
  expect digest_of(3, :journeyman) == "a631a6d94004"
  expect digest_of(4, :journeyman) == "c53404c11564"
  expect digest_of(5, :journeyman) == "6b1514cc0634"
  expect digest_of(6, :master) == "738c8436bf37"
}
