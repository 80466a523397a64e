// Giving a rehearsal the form's times, by the keys that she would press.
import ./form { Field }
import ./window { Window, ctrl_t, down, escape, passage, up }

fn Window.retime(edit self, changes: [(Field, Str)]) -> Text {
  @change(changes)
  @press(ctrl_t)
}

fn Window.waits(self) -> List<Text> {
  @plan().lines().filter(line => line.contains("Wait until")).map(line => copy line.trim())
}

// With a setting time of a minute, the bathroom opens during each wait and is cut off again.
fn waiting_between_tiles(setting_time: Str) -> Window {
  passage([(:bathroom, "800 at 0 far"), (:setting_time, setting_time)])
}

// --- What changes and what stays ---

test "Ctrl-T does nothing before there's a rehearsal, and is then on the form's last line" {
  var window = passage()
  form = window.press("")
  expect window.press(ctrl_t) == form and not form.contains("Ctrl-T")
  expect window.press("\rr").lines()[23]
    == "Up/Down choose   Ctrl-U clear   Enter start again   Esc back   Ctrl-T retime"
}

test "Ctrl-T gives a finished rehearsal new times, and goes back to its plan" {
  var window = passage()
  expect window.press("\rf      ").contains("You're out after 9m 30s.")
  expect window.retime([(:setting_time, "3h"), (:laying, "2m")]).contains(
    each(
      "You're out after 11m. The last tile has set after 3h 11m.",
      "Keep off each tile for 3h, even if you work faster than this.",
    )
  )
  expect window.plan().contains(each("   1   0:05:00", "   2   0:08:00", "   3   0:11:00"))
}

test "Ctrl-T gives new times to a rehearsal that's under way, and undo keeps them" {
  var window = passage()
  expect window.press("\rf   ").contains("Time      0:05:30")
  screen = window.retime([(:open_time, "30m"), (:spreading, "30s"), (:loading, "5m")])
  expect ["0:07:30", "Laid      1 of 3", "Carrying  7 tiles", "Adhesive  for 6", "wet for 30m"].all(
    text => screen.contains(text)
  )
  expect window.press("u").contains("Time      0:07:00")
  expect window.press("    ").contains("You're out after 11m.")
}

test "Ctrl-T ignores the other fields, and leaves them as she typed them" {
  var window = passage()
  _ = window.press("\rf  ")
  window.change([(:room, "800 x 1600"), (:laying, "2m")])
  expect window.press(escape).contains("Time      0:04:30")
  expect window.retime([]).contains(each("Time      0:05:00", "Laid      1 of 3"))
  expect window.press("    ").contains(each("A room of 800 x 1200 mm", "You're out after 11m."))
  expect window.press("r").contains("Room          800 x 1600")
}

test "Ctrl-T leaves her aim where it was" {
  var window = passage()
  _ = window.press("\rf \t")
  expect window.app.play?.aim == 1
  expect window.retime([(:spreading, "2m")]).contains("0:04:00") and window.app.play?.aim == 1
}

// --- Waits ---

test "after Ctrl-T, a wait with Z lasts until the tiles have set" {
  var window = passage()
  _ = window.press("\rf  Z    ")
  expect window.plan().contains("Wait until 24:04:30.")
  for hours in [48, 3] {
    expect window.retime([(:setting_time, "{hours}h")]).contains("out after {hours}h 9m 30s.")
    expect window.plan().contains("Wait until {hours}:04:30.")
  }
}

test "after Ctrl-T, z is still five minutes, and undoing it takes an idle Z away for good" {
  var window = passage()
  expect window.press("\rf  zZ").contains("Time      24:04:30")
  expect window.retime([(:setting_time, "2m")]).contains("Time      0:09:30")
  expect window.press("u").contains("Time      0:04:30")
  expect window.retime([(:setting_time, "24h")]).contains("Time      0:04:30")
}

test "a mistyped setting time doesn't shut out the right one" {
  var window = passage()
  expect window.press("\rf  zZ{up.repeat(12)}").contains("Time      24:04:42")
  for (typed, time) in [("3m", "0:09:42"), ("3h", "3:04:42"), ("24h", "24:04:42")] {
    expect window.retime([(:setting_time, typed)]).contains("Time      {time}")
  }
}

test "a Z is back in the plan once it has something to wait for" {
  var window = passage()
  expect window.press("\rf\t\t  zZ{up.repeat(3)}    e").contains("You're out after 24h 9m 36s.")
  expect window.retime([(:setting_time, "2m")]).contains("You're out after 14m 36s.")
  expect window.waits() == ["Wait until 0:09:30."]
  expect window.retime([(:setting_time, "2h")]).contains("You're out after 2h 9m 36s.")
  expect window.waits() == ["Wait until 2:04:30."]
}

test "a Z that was refused doesn't count, whatever the later times" {
  var window = passage([(:setting_time, "2m")])
  expect window.press("\rf  zZ").contains("No tile is waiting to set.")
  expect window.retime([(:setting_time, "24h")]).contains("Time      0:09:30")
}

// --- Refusals ---

test "Ctrl-T changes nothing while the form has a mistake" {
  var window = passage()
  _ = window.press("\rf  ")
  (field, why) = each(
    (Field.setting_time, "Setting time: out of range, or not written like 24h"),
    (:room, "Room: out of range"),
  )
  expect window.retime([(field, "soon"), (:laying, "2m")]).contains(why)
  expect window.press(escape).contains("Time      0:04:30")
}

test "the form says why her actions can't be done with the new times, until she moves on" {
  inside = "\rf{up.repeat(12)} y yz"  // She tiles the middle piece from the far one.
  (keys, laid, why) = each(
    ("\rf z ", "0 tiles", "The adhesive at 0, 0 would dry before its tile was down."),
    ("\rf   zz ", "1 tile", "The adhesive at 0, 400 would dry before its tile was down."),
    ("{inside}{down}", "1 tile", "You'd step on the tile at 0, 400 before it had set."),
    ("{inside}f", "1 tile", "A tile that hadn't set would keep you from your supplies."),
    ("{inside}e", "1 tile", "A tile that hadn't set would keep you from going out."),
  )
  var window = passage([(:setting_time, "5m")])
  _ = window.press(keys)
  before = copy window.app.play
  _ = window.retime([(:open_time, "6m"), (:setting_time, "5m 1s")])
  expect window.verdict() == ["These times don't work for what you did, with {laid} laid.", why]
  expect window.app.play == before

  if each(true, false) {
    _ = window.press(escape) + window.press("r")
  } else {
    _ = window.press(" ")
  }

  expect window.verdict()[0] == "3 whole and 0 cut."
}

test "the times have to suit the rehearsal's floor, whatever room is on the form" {
  var window = passage([(:room, "800 x 1300")])
  _ = window.press("\rf")
  before = copy window.app.play
  expect window.retime([(:room, "800 x 1200"), (:cutting, "19m")])
    .contains("The adhesive would dry before a tile could be cut and laid.")
  expect window.app.play == before
}

// --- Warnings ---

test "Ctrl-T doesn't ask again about a warning, and the bathroom opens by the new times" {
  var window = passage([(:room, "800 x 1300"), (:bathroom, "700 at 0 right"), (:reach, "1100")])
  _ = window.press("\rf y       ")
  expect window.plan().contains("The bathroom opens again at 24:15:00.")
  expect window.retime([(:setting_time, "3h"), (:cutting, "5m")]).contains("The floor is done")
  expect window.plan().contains(
    each(
      "Spreading for no. 1 cuts off the bathroom.",
      "The bathroom opens again at 3:17:00.",
      "   4   0:17:00",
    )
  )
}

test "Ctrl-T asks about each new warning, and changes nothing until the last yes" {
  var window = waiting_between_tiles("24h"), fresh = waiting_between_tiles("1m")
  _ = window.press("\rf y z  z  ")
  before = copy window.app.play
  expect window.retime([(:setting_time, "1m")])
    .contains(each("(1 of 2)", "With 1 tile laid, spreading at 0, 400 would cut off"))
  expect window.press("y").contains("With 2 tiles laid, spreading at 0, 800 would cut off")
  expect window.app.play == before

  expect window.press("y") == fresh.press("\rf y z y z y ") and window.plan() == fresh.plan()
  for setting_time in ["24h", "1m"] {
    expect window.retime([(:setting_time, setting_time)]).contains("The floor is done")
  }
}

test "only y says yes to a new warning, and n or Esc keeps the old times" {
  var window = waiting_between_tiles("24h")
  _ = window.press("\rf y z  z  ")
  window.change([(:setting_time, "1m")])
  form = window.press("")
  before = copy window.app
  asked = window.press("{ctrl_t}{each("", "y")}")
  window.expect_to_wait_for_answer(asked)
  expect window.press(each("n", escape)) == form and window.app == before
}
