// The title screen, the rules, and the questions that come before quitting or giving up.
import extra/tui { Frame, Run, Style }
import ./game
import ./layout
import ./picture
import ./rival { Skill }
import ./rot
import ./ship { Pattern }

const story = """
  An old ship is being repaired in one dock. In the next, someone is putting her
  discarded planks back together. Soon there will be two ships, and only one
  name. Three judges will decide, and they don't agree on what a ship is.
  """

const title_pattern: Pattern = [
  :red,
  :gold,
  :white,
  :gold,
  :red,
  :blue,
  :green,
  :white,
  :green,
  :blue,
  :red,
  :gold,
  :blue,
  :gold,
  :red,
]

fn append_choice(edit frame: Frame, name: Str, is_chosen: Bool) {
  if is_chosen {
    frame.append("[{name}]", layout.bold)
  } else {
    frame.append(" {name} ", layout.muted)
  }
}

pub fn title(chosen: Skill, is_match: Bool) -> Frame {
  var frame = layout.new_screen("")
  frame.put_frame(21, 2, picture.ship_picture(ship.original_hull(title_pattern), title_pattern))
  for index, line in story.lines() { frame.put(1, 12 + index, line, Style {}) }

  frame.put(3, 16, "1    ", layout.accent)
  frame.append("Run the repair dock. You choose which planks to give up.", Style {})
  frame.put(3, 17, "2    ", layout.accent)
  frame.append("Run the rebuilding dock. You make a ship from the leavings.", Style {})
  frame.put(3, 19, "Tab  ", layout.accent)
  frame.append("Your rival: ", Style {})
  for skill in Skill.all { append_choice(edit frame, skill.name, skill == chosen) }
  frame.put(3, 20, "m    ", layout.accent)
  frame.append("Play a:     ", Style {})
  append_choice(edit frame, "single contest", not is_match)
  append_choice(edit frame, "match", is_match)
  if is_match {
    frame.put(
      8,
      21,
      "1 or 2 picks your first dock. You swap docks for the second leg.",
      layout.muted,
    )
  }

  layout.draw_keys(edit frame, [("?", "rules"), ("q", "quit")])
  frame
}

// Each line has a heading, which may be empty, and then its text.
fn contest_lines() -> List<(Text, Text)> {
  [
    ("", "Each dock has {game.rounds} turns, and makes one move in each:"),
    ("Replace", "Swap a plank in your hull for a new one from the mill."),
    ("Salvage", "Haul the whole heap to your rack."),
    ("Fit", "Lay a plank from your rack in any berth that isn't rotten, or"),
    ("", "one from the mill in an empty berth."),
    ("", "Whatever leaves a hull goes on the heap."),
    ("Rot", "The repair dock must replace {rot.quota} rotten planks, and up to {rot.showing}"),
    ("", "show at once. Its other turns are spare, to use when it likes."),
    ("Giving up", "g asks first. The judges still speak, but your rival wins."),
    ("", ""),
    ("Dame Oakum", "counts the original planks in each hull."),
    ("Bosun Tenon", "counts the planks in each hull's largest section, wherever it"),
    ("", "lies. Planks are joined if they touched on the original ship"),
    ("", "and touch now, on any side."),
    ("Dr. Plumb", "counts the berths whose paint matches the original ship's."),
    ("", "Each votes for the higher count, or abstains. Most votes wins."),
    ("", ""),
    ("##A##  # 7 #", "An original plank has a letter, and a new one has a number."),
    ("#!A!#  # 7 x", "A rotten plank, and one with the wrong paint for its berth."),
    (" #a#    ═ ─", "An empty berth and its paint, and joints (═ in the largest)."),
    ("◤ ◥  ◣ ◢", "Corners mark the plank your rival just laid, until you move."),
  ]
}

fn match_lines() -> List<(Text, Text)> {
  [
    ("A match", "is two contests, called legs, against the same rival. You swap"),
    ("", "docks for the second. Press m on the title screen to choose one."),
    ("", ""),
    ("The ship", "Both legs open with the same paint, the same rotten planks and"),
    ("", "the same planks at the mill. After that, the mill and the rot"),
    ("", "are drawn afresh. Only the counts carry over."),
    ("", ""),
    ("The legs", "Each has the usual rules, and its own hearing. Then n goes on."),
    ("", ""),
    ("Totals", "A judge's total for you is their count for your first ship plus"),
    ("", "their count for your second, and the same goes for your rival."),
    ("", "The second leg shows the totals, and what your move would do."),
    ("", ""),
    ("The result", "At the final hearing, each judge votes for the higher total, or"),
    ("", "abstains. Most votes wins the match, and equal votes draw it."),
    ("", "Who won a leg counts for nothing."),
    ("", ""),
    ("Giving up", "In either leg, g gives up the whole match. It asks first."),
    ("Quitting", "During a match, q asks first. Nothing is saved."),
  ]
}

pub table RulesPage | heading: Str           | other_page: Str {
  contests          | "The rules"            | "rules of a match"
  matches           | "The rules of a match" | "rules of a contest"
}

pub fn RulesPage.turned(self) -> RulesPage {
  if self is :contests { :matches } else { :contests }
}

fn RulesPage.lines(self) -> List<(Text, Text)> {
  if self is :contests { contest_lines() } else { match_lines() }
}

pub fn rules(page: RulesPage) -> Frame {
  var frame = layout.new_screen(page.heading)
  for index, (heading, text) in page.lines() {
    frame.put(1, 2 + index, heading, layout.bold)
    frame.put(15, 2 + index, text, Style {})
  }

  layout.draw_keys(edit frame, [("Tab", page.other_page), ("Enter", "back"), ("q", "quit")])
  frame
}

pub table Question | yes: Str {
  quit             | "quits"
  give_up          | "gives up"
}

table wording(question: Question, is_match: Bool) -> Str {
  :quit    | _     => "Quit the match? Nothing is saved."
  :give_up | false => "Give up the contest? Your rival will win."
  :give_up | true  => "Give up the whole match? Your rival will win."
}

fn Question.answers(self) -> Text { "y {@yes}. Any other key goes back." }

pub fn asking(question: Question, is_match: Bool) -> Frame {
  var frame = layout.new_screen("")
  frame.put(23, 10, wording(question, is_match), layout.bold)
  frame.put(23, 12, question.answers(), Style {})
  frame
}

// As much of q's question as fits in a window that's too small for the page.
pub fn asking_to_quit(columns: Size, rows: Size) -> Frame {
  var frame = Frame.new((columns, rows))
  text = "{wording(:quit, is_match: true)} {Question.quit.answers()}"
  for row, line in tui.wrap([Run { text }], columns) { frame.put_row(0, row, line) }
  frame
}

test "the pages fit on the screen" {
  expect story.lines().all(line => line.size < layout.width)
  page = each(RulesPage.all)
  expect page.lines().all(((_, text)) => rules(page).text().contains(text))
}
