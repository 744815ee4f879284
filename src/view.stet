// What the screen shows, and what each key does.
import extra/term_ui as ui
import ./picture
import ./ship { Pattern }

pub fn show(pattern: Pattern) {
  ui.canvas((edit frame) => {
    frame.put_frame(1, 1, picture.ship_picture(ship.original_hull(pattern), pattern))
    frame.put_frame(42, 1, picture.ship_picture(ship.empty_hull, pattern))
  })

  if ui.is_pressed(:char('q')) { ui.quit() }
}
