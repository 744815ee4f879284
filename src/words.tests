const old_plank = Plank { id: 2, paint: :gold }
const new_plank = Plank { id: 15, paint: :blue }

test deed_text {
  :replaced(new_plank, old_plank), true   => "replaced original gold C with new blue 1"
  :replaced(new_plank, old_plank), false  => "replace original gold C with new blue 1"
  :fitted(old_plank, none), false         => "fit original gold C"
  :fitted(old_plank, new_plank), true     => "fitted original gold C in place of new blue 1"
  :salvaged([old_plank]), false           => "salvage original gold C from the heap"
  :salvaged([old_plank, new_plank]), true => "salvaged 2 planks from the heap"
}
