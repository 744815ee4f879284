// How far a hearing has got.
import ./judges { Judge }

// The judges speak in turn, and then the result is announced.
pub type Hearing = speaking(Judge) | announced

pub fn Hearing.next(self) -> Hearing {
  :speaking(judge) = self else return :announced
  if Judge.all.get(Int(judge) + 1) is some(next) { :speaking(next) } else { :announced }
}
