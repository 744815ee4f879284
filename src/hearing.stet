// How far a hearing has got, and what follows it.
import ./judges { Judge }
import ./totals { Stage }

// The judges speak in turn, and then the result is announced.
pub type Hearing = speaking(Judge) | announced

pub fn Hearing.next(self) -> Hearing {
  :speaking(judge) = self else return :announced
  if Judge.all.get(Int(judge) + 1) is some(next) { :speaking(next) } else { :announced }
}

// Where n leads once a result has been announced. A new contest is chosen on the title screen too.
pub type Sequel = new_contest | title_screen | second_leg | final_hearing

// Giving up a leg gives up the match.
pub table sequel_of(stage: Stage, has_given_up: Bool) -> Sequel {
  :single        | _     => :new_contest
  _              | true  => :title_screen
  :first_leg     | false => :second_leg
  :second_leg(_) | false => :final_hearing
}
