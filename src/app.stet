// The state of the whole program, which may play many contests.
import random { Rng }
import ./bout { Bout }
import ./rival { Skill }
import ./ship { Dock }

pub type App {
  // This is none on the title screen.
  pub bout: Bout? = none,
  pub is_showing_rules: Bool = false,
  pub readonly skill: Skill = :journeyman,
  seeds: Rng,
}

pub fn App.new(seed: u64) -> App { App { seeds: random.new(seed) } }

pub fn App.choose_next_skill(edit self) { @skill = Skill.all[(Int(@skill) + 1) % Skill.all.size] }

pub fn App.start(edit self, player: Dock) { @bout = Bout.new(@seeds.next(), player, @skill) }
