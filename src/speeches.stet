// The lower half of any hearing: the judges' speeches, the result and the keys.
import extra/tui { Frame, Run }
import ./hearing { Hearing, Sequel }
import ./judges { Judge }
import ./layout
import ./picture
import ./words

pub const top_row = 12
pub const rows_each = 3

pub table creed(judge: Judge) -> Str {
  :timber  => "A ship is her timber, however it's stacked."
  :section => "A ship is what has held together."
  :pattern => "Wood comes and goes. A ship is her design."
}

pub data Speech { finding: Text, reason: Text }

fn draw_speech(edit frame: Frame, judge: Judge, said: Speech) {
  row = top_row + rows_each * Int(judge)
  frame.put(1, row, "{words.judge_name(judge)}: ", layout.accent)
  frame.append(said.finding, layout.bold)
  for index, line in tui.wrap([Run { text: said.reason }], layout.width - 4) {
    frame.put_row(3, row + 1 + index, line)
  }
}

fn draw_result(edit frame: Frame, lines: [Text]) {
  top = layout.height - 1 - lines.size
  for index, line in lines {
    frame.put(1, top + index, " {line} ", picture.band(layout.accent.color, bold: true))
  }
}

// Draws as much as has been heard so far, and the keys that go on from there.
pub fn draw(
  edit frame: Frame,
  hearing: Hearing,
  result_lines: [Text],
  sequel: Sequel,
  speech_of: fn(Judge) -> Speech,
) {
  for judge in Judge.all {
    draw_speech(edit frame, judge, speech_of(judge))
    if hearing == :speaking(judge) { break }
  }

  if hearing is :announced {
    draw_result(edit frame, result_lines)
    layout.draw_keys(edit frame, [("n", words.sequel_name(sequel)), ("q", "quit")])
  } else {
    layout.draw_keys(edit frame, [("Enter", "go on"), ("q", "quit")])
  }
}
