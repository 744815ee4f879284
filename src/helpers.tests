import ./ship { Hull, Paint, Pattern, Plank }

pub const all_red: Pattern = [Paint.red; ship.berth_count]

// Reads a hull such as "AB+../FG*../.....". A letter is that original plank, which is red. `+` is a
// new red plank, `*` is a new blue one and `.` is an empty berth.
pub fn hull_of(drawing: Str) -> Hull {
  var hull = ship.empty_hull
  for berth, mark in drawing.replace("/", "").bytes {
    hull[berth] = match mark {
      '.' => none
      '+' => Plank { id: ship.berth_count + berth, paint: :red }
      '*' => Plank { id: ship.berth_count + berth, paint: :blue }
      else => Plank { id: mark - 'A', paint: :red }
    }
  }

  hull
}
