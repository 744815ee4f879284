// The state of the whole program, which may play many contests and matches.
import random { Rng }
import ./bout { Bout }
import ./finale { Finale }
import ./pages { Question, RulesPage }
import ./rival { Skill }
import ./ship { Dock }
import ./totals { Stage }

pub type Scene = title | contest(Bout) | final_hearing(Finale)

pub type App {
  pub scene: Scene = :title,
  // This is none unless the rules are open.
  pub rules_page: RulesPage? = none,
  // This is none unless the player is being asked something.
  pub question: Question? = none,
  // When the last key came, if it was a carriage return.
  pub last_return: Duration? = none,
  pub is_match_chosen: Bool = false,
  pub readonly skill: Skill = :journeyman,
  seeds: Rng,
}

pub fn App.new(seed: u64) -> App { App { seeds: random.new(seed) } }

pub fn App.choose_next_skill(edit self) { @skill = Skill.all[(Int(@skill) + 1) % Skill.all.size] }

pub fn App.start(edit self, player: Dock) {
  stage = if @is_match_chosen { Stage.first_leg } else { Stage.single }
  @scene = :contest(Bout.new(@seeds.next(), player, @skill, stage))
}

pub fn App.give_up(edit self) {
  :contest(bout) = edit @scene else panic("only a contest can be given up")
  bout.give_up()
}

// The rival starts its pause again once a screen that covers the contest has gone.
pub fn App.interrupt_rival(edit self) {
  if edit @scene is :contest(bout) { bout.restart_rivals_pause() }
}

pub fn Scene.is_in_play(self) -> Bool { self is :contest(bout) and not bout.is_over() }

// Whether this is part of a match whose result is still to come.
pub fn Scene.is_mid_match(self) -> Bool {
  match self {
    :title => false
    :contest(bout) if bout.has_given_up and bout.hearing is :announced => false
    :contest(bout) => bout.stage is not :single
    :final_hearing(finale) => finale.hearing is not :announced
  }
}

// Returns what follows this scene, or none until its result has been announced.
pub fn Scene.next(self) -> Scene? {
  // **Giving up a leg gives up the match.** Only the title screen follows its result.
  claim if self is :contest(bout) and bout.has_given_up {
    if bout.hearing is :announced { result is some(:title) } else { result is none }
  }

  match self {
    :contest(bout) if bout.has_given_up and bout.hearing is :announced => :title
    :contest(bout) if bout.game.is_over() and bout.hearing is :announced => match bout.stage {
      :single => :title
      :first_leg => :contest(bout.second_leg())
      :second_leg(_) => :final_hearing(Finale(bout))
    }
    :final_hearing(finale) if finale.hearing is :announced => :title
    else => none
  }
}
