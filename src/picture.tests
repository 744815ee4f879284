import ./eye { Theme, contrast, easy_to_read }
import ./helpers { all_red, hull_of }

test "a berth shows its plank, whether that's the wrong paint, or what it wants" {
  var hull = ship.empty_hull
  hull[0] = Plank { id: 0, paint: :red }
  hull[1] = Plank { id: 7, paint: :blue }
  hull[2] = Plank { id: 15, paint: :red }
  hull[3] = Plank { id: 26, paint: :gold }
  picture = ship_picture(hull, all_red).text()
  expect picture.lines()[3] == ` \  ##A## ~~H~x # 1 # =12 x  #e#   /`
}

test "the largest section's joints stand out, and rot and the cursor hide none of them" {
  var picture = ship_picture(hull_of("AB.DE/F..../....."), all_red)
  mark_rot(edit picture, 0)
  mark_cursor(edit picture, 0)
  lines = picture.text().lines().map(line => "{line}")
  expect lines[3] == ` \  #!A!#═##B##  #c#  ##D##─##E##  /`
  expect lines[4] == `  \┗  ║  ┛                        /`
}

fn row_text(count: Int, chosen: Int) -> Text {
  planks = List.filled_by(count, at => Plank { id: 13 + at, paint: :red })
  plank_row(planks, planks.get(chosen), 20).map(run => run.text).join("")
}

test "a row of planks that's too long keeps the chosen one in sight" {
  expect row_text(0, 0) == " empty" and row_text(3, 1) == " #N[#O]#1 "
  expect row_text(20, 0) == "[#N]#O #1 #2 +16"
  expect row_text(20, 19) == " #15 #16 #17[#18]+16"
}

test "no two paints share a color, whether they're weathered or fresh" {
  looks = Paint.all.map(paint => look_of(paint))
  expect Set.of(looks.map(look => look.weathered) + looks.map(look => look.fresh)).size == 10
}

test "a new white plank can be read on a white terminal" {
  expect contrast(chip(Plank { id: 15, paint: :white }).style, Theme.light) >= easy_to_read
}
