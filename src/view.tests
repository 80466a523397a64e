// Going from one screen to another, and the questions that keep her from losing a rehearsal.
import ./samples { cupboard_keys }
import ./window { Window, clear_line, ctrl_t, down, escape, left, passage, screen_after, up }

const restart_question = "Start again, and lose this rehearsal?"

// The keys that lead from one screen to another, and a few that work or type.
const roaming_keys: List<Text> = [
  "r",
  "\r",
  "q",
  "y",
  "n",
  escape,
  "r\r",
  "?",
  "\t",
  "z",
  "u",
  "0",
  "\x7f",
  ctrl_t,
]

// --- Looking at other screens ---

test "she can look at the form and come back, or start again" {
  var window = Window {}
  expect window.press("\rzr").contains("Enter start again")
  expect window.press(escape).contains("0:05:00")
  expect window.press("r\ry").contains("0:00:00")
}

test "the help takes every key until it's closed" {
  var window = Window {}
  expect window.press("\r?z").contains("Scrape its adhesive up")
  expect window.press(escape).contains("0:00:00")
}

// --- Starting again ---

test "Enter asks before it throws a rehearsal away" {
  var window = Window {}
  expect window.press("\rr\r").contains("Carrying  0 tiles")

  form = window.press("fr")
  asked = window.press("\r")
  expect asked.contains(restart_question)
  expect window.press("\r") == asked
  expect window.press(each("n", escape)) == form
  expect window.press(escape).contains("Carrying  8 tiles")
  expect window.press("r\ry").contains(each("Time      0:00:00", "Carrying  0 tiles"))
}

test "Enter in place of Ctrl-T asks before it throws a finished rehearsal away" {
  var window = passage()
  _ = window.press("\rf      ")
  window.change([(:setting_time, "48h")])
  asked = window.press("\r")
  expect asked.contains(restart_question)
  expect asked.contains("Ctrl-T on the form keeps this rehearsal")
  expect window.press(ctrl_t) == asked
  expect window.press("n{ctrl_t}").contains("Keep off each tile for 48h")

  expect window.press("r\ry").contains("Time      0:00:00")
  _ = window.press("q")
  expect window.session.has_quit() and window.plan().contains("Keep off each tile for 48h")
}

test "Enter doesn't ask while the form has a mistake" {
  screen = screen_after("\rfrx\r")
  expect screen.contains("Room: out of range") and not screen.contains(restart_question)
}

test "neither Enter nor q asks once she has undone everything" {
  var window = passage()
  screen = window.press("\rfur\r")
  expect screen.contains("Time      0:00:00") and not screen.contains(restart_question)
  _ = window.press("fuq")
  expect window.session.has_quit()
}

test "until she answers, no key changes her typing or her rehearsal" {
  var window = Window {}
  form = window.press("\rfr{down.repeat(9)}{clear_line}70{left}")
  expect form.contains("Reach: out of range")
  asked = window.press("5\r")
  before = copy window.app
  window.expect_to_wait_for_answer(asked)
  expect asked.contains(restart_question) and window.app == before

  // She's back in the same field, at the same place in it.
  _ = window.press(each("n", escape))
  expect window.app.play == before.play and window.app.form == before.form
  _ = window.press("\x7f8\ry")
  expect window.app.play?.journal.rehearsal.job.setup.tiler.reach == 780
}

test "starting again keeps the last plan" {
  var window = Window {}
  expect window.press("{cupboard_keys}r\ry").contains("Laid      0 of 5")
  expect window.app.latest_plan() is not none
}

test "a newer plan replaces the last one" {
  var window = Window {}
  _ = window.press("{cupboard_keys}r\ryzf{" ".repeat(10)}")
  expect window.plan().contains("Wait until 0:05:00.")
}

// --- Quitting ---

test "q asks before it throws a rehearsal away" {
  var window = Window {}
  expect window.press("\rzq").contains("Quit, and lose this rehearsal?")
  _ = window.press("ny")
  expect not window.session.has_quit()
  _ = window.press("qy")
  expect window.session.has_quit()
}

test "q doesn't ask about a finished rehearsal" {
  var window = passage()
  _ = window.press("\rf      q")
  expect window.session.has_quit()
}

// --- Any keys ---

test "she never loses a rehearsal without saying yes, unless she quits with its plan" (
  choices: [u8; 30],
) {
  var window = Window {}
  var screen = window.press(each("\rz", cupboard_keys))
  for choice in choices {
    key = roaming_keys[choice % roaming_keys.size]
    done = copy window.app.play?.journal.entries else []
    says_yes = key == "y" and screen.contains("and lose this rehearsal?")
    shows_plan = screen.contains("The floor is done")
    screen = window.press(key)
    if key == "q" and shows_plan and window.session.has_quit() { break }
    kept = if window.session.has_quit() {
      []
    } else {
      copy window.app.play?.journal.entries else []
    }

    if says_yes {
      expect kept.is_empty()
    } else {
      expect kept.starts_with(done[..if key == "u" { max(done.size - 1, 0) } else { done.size }])
    }

    if window.session.has_quit() { break }
  }
}

test "no keys crash any screen, at any size" (choices: [u8; 40], columns: u8, rows: u8) {
  var window = Window { session: ui.Session.new((columns / 2, rows / 4)) }
  _ = window.press("\rf{up.repeat(6)}")
  for choice in choices {
    events = window.session.active_events()
    if events.is_empty() or window.session.has_quit() { break }
    window.session.send_event(events[choice % events.size])
    expect window.press("").lines().size <= rows / 4
  }
}
