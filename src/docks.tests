import ./game { Deed }
import ./ship { Plank }

test "the rival's longest line fits" {
  deed = Deed.fitted(Plank { id: 0, paint: :green }, Plank { id: 1, paint: :white })
  expect news(Turn { dock: :repair, move: :lay(0, 1), deed }, :rebuild).text.size < layout.width
}
