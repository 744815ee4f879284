// The state of the whole program, which may play many contests and matches.
import random { Rng }
import ./bout { Bout }
import ./finale { Finale }
import ./hearing { Sequel }
import ./pages { Question, RulesPage }
import ./rival { Skill }
import ./ship { Dock }
import ./totals { Stage }

pub type Scene = title | contest(Bout) | final_hearing(Finale)

pub type App {
  pub scene: Scene = :title,
  // This is none unless the rules are open.
  pub rules_page: RulesPage? = none,
  // This is none unless the player is being asked something.
  pub question: Question? = none,
  // When the last key came, if it was a carriage return.
  pub last_return: Duration? = none,
  pub is_match_chosen: Bool = false,
  pub readonly skill: Skill = :journeyman,
  seeds: Rng,
}

pub fn App.new(seed: u64) -> App { App { seeds: random.new(seed) } }

pub fn App.choose_next_skill(edit self) { @skill = Skill.all[(Int(@skill) + 1) % Skill.all.size] }

pub fn App.start(edit self, player: Dock) {
  stage = if @is_match_chosen { Stage.first_leg } else { Stage.single }
  @scene = :contest(Bout.new(@seeds.next(), player, @skill, stage))
}

pub fn App.give_up(edit self) {
  :contest(bout) = edit @scene else panic("only a contest can be given up")
  bout.give_up()
}

// The rival starts its pause again once a screen that covers the contest has gone.
pub fn App.interrupt_rival(edit self) {
  if edit @scene is :contest(bout) { bout.restart_rivals_pause() }
}

pub fn Scene.is_in_play(self) -> Bool { self is :contest(bout) and not bout.is_over() }

// Returns what follows this scene, or none until its result has been announced.
fn Scene.sequel(self) -> Sequel? {
  match self {
    :contest(bout) if bout.is_over() and bout.hearing is :announced => bout.sequel()
    :final_hearing(finale) if finale.hearing is :announced => finale.sequel()
    else => none
  }
}

// Whether this is part of a match whose result is still to come.
pub fn Scene.is_mid_match(self) -> Bool {
  is_match = self is :final_hearing(_) or (self is :contest(bout) and bout.stage is not :single)
  is_match and @sequel() != :title_screen
}

// Returns the scene that n leads to, if there is one yet.
pub fn Scene.next(self) -> Scene? {
  // **Giving up a leg gives up the match.** Only the title screen follows its result.
  claim if self is :contest(bout) and bout.has_given_up {
    if bout.hearing is :announced { result is some(:title) } else { result is none }
  }

  match try @sequel() {
    :new_contest | :title_screen => :title
    :second_leg => :contest(@leg().second_leg())
    :final_hearing => :final_hearing(Finale(@leg()))
  }
}

fn Scene.leg(self) -> read Bout {
  :contest(bout) = self else panic("only a leg leads to more of a match")
  bout
}
