// What the screen says about the docks, the moves and the judges.
import ./game { Deed }
import ./hearing { Sequel }
import ./judges { Judge, Tally }
import ./ship { Dock, Plank }
import ./totals { Stage }

pub table dock_title(dock: Dock) -> Str {
  :repair  => "REPAIR DOCK"
  :rebuild => "REBUILDING DOCK"
}

pub table judge_name(judge: Judge) -> Str {
  :timber  => "Dame Oakum"
  :section => "Bosun Tenon"
  :pattern => "Dr. Plumb"
}

pub table published_test(judge: Judge) -> Str {
  :timber  => "most original planks"
  :section => "largest joined section"
  :pattern => "most paint that matches"
}

pub table short_test(judge: Judge) -> Str {
  :timber  => "timber"
  :section => "section"
  :pattern => "paint"
}

pub table ship_title(dock: Dock) -> Str {
  :repair  => "the repaired ship"
  :rebuild => "the rebuilt ship"
}

// What comes before a screen's heading, to say which leg it is.
pub table leg_prefix(stage: Stage) -> Str {
  :single        => ""
  :first_leg     => "First leg · "
  :second_leg(_) => "Second leg · "
}

pub table sequel_name(sequel: Sequel) -> Str {
  :new_contest   => "new contest"
  :title_screen  => "title screen"
  :second_leg    => "second leg"
  :final_hearing => "final hearing"
}

// The higher number comes first.
pub fn vote_count(votes: Tally) -> Text {
  "{max(votes.repair, votes.rebuild)} to {min(votes.repair, votes.rebuild)}"
}

fn plank_title(plank: Plank) -> Text {
  "{if plank.is_original() { "original" } else { "new" }} {plank.paint.name} {plank.name()}"
}

// Words a deed as something that's been done, or as something to do.
pub fn deed_text(deed: Deed, is_done: Bool) -> Text {
  match deed {
    :replaced(laid, ousted) => {
      verb = if is_done { "replaced" } else { "replace" }
      "{verb} {plank_title(ousted)} with {plank_title(laid)}"
    }
    :fitted(laid, ousted) => {
      verb = if is_done { "fitted" } else { "fit" }
      rest = if ousted is some(plank) { " in place of {plank_title(plank)}" } else { "" }
      "{verb} {plank_title(laid)}{rest}"
    }
    :salvaged(haul) => {
      verb = if is_done { "salvaged" } else { "salvage" }
      what = if haul is [plank] { plank_title(plank) } else { "{haul.size} planks" }
      "{verb} {what} from the heap"
    }
  }
}
