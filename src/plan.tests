import ./samples { one_detour }
import ./symbols { label_shafts }

test "a wall is drawn wherever there's no passage" {
  expect walls(one_detour(), 1).text().contains("d=''")
  expect walls(one_detour(), 2).text().contains("d='M30 0v30M60 0v30M120 0v30'")
  expect walls(one_detour(), 3).text().contains("d='M90 0v30'")
}

test "the outer wall has a gap on the entrance's floor alone" {
  floor = each(1..=3)
  expect walls(one_detour(), floor).text().contains("M0 30h30") == (floor != 1)
}

// Each mark's class, in the order that they're drawn.
fn classes(floor: Int) -> Text {
  drawn = marks(one_detour(), floor, label_shafts(one_detour().shafts.all))
  drawn.text().split_text("class='").list()[1..].map(rest => rest.cut('\'').0).join(" ")
}

test "each floor shows what its shafts do there" {
  expect classes(1) == "stop entrance"
  expect classes(2) == "skip up up"
  expect classes(3) == "stop down down goal"
}
