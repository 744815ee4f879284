// The state of the whole program, which may play many contests and matches.
import random { Rng }
import ./bout { Bout, Finale }
import ./pages { RulesPage }
import ./rival { Skill }
import ./ship { Dock }
import ./totals { Stage }

pub type Scene = title | contest(Bout) | final_hearing(Finale)

pub type App {
  pub scene: Scene = :title,
  // This is none unless the rules are open.
  pub rules_page: RulesPage? = none,
  pub is_asking_to_quit: Bool = false,
  pub is_match_chosen: Bool = false,
  pub readonly skill: Skill = :journeyman,
  seeds: Rng,
}

pub fn App.new(seed: u64) -> App { App { seeds: random.new(seed) } }

pub fn App.choose_next_skill(edit self) { @skill = Skill.all[(Int(@skill) + 1) % Skill.all.size] }

pub fn App.start(edit self, player: Dock) {
  stage = if @is_match_chosen { Stage.first_leg } else { Stage.single }
  @scene = :contest(Bout.new(@seeds.next(), player, @skill, stage))
}

// Whether this is part of a match whose final result is still to come.
pub fn Scene.is_mid_match(self) -> Bool {
  match self {
    :title => false
    :contest(bout) => bout.stage is not :single
    :final_hearing(finale) => finale.hearing is not :announced
  }
}

// Returns what follows this scene, or none until its result has been announced.
pub fn Scene.next(self) -> Scene? {
  match self {
    :contest(bout) if bout.game.is_over() and bout.hearing is :announced => match bout.stage {
      :single => :title
      :first_leg => :contest(bout.second_leg())
      :second_leg(_) => :final_hearing(bout.finale())
    }
    :final_hearing(finale) if finale.hearing is :announced => :title
    else => none
  }
}
