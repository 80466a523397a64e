// Plays the example in README.md, and checks that the page quotes what the program really says.
import ./window { Window, clear_line, down, up }

const readme: [u8] = embed "../README.md"

fn expect_to_be_quoted(screen: Str, text: Str) {
  expect screen.contains(text) and readme.contains("\"{text}\"")
}

test "the first rehearsal runs as shown" {
  var window = Window {}
  for text in ["800 x 900", "800 at 0", "", "", "400 x 450"] {
    _ = window.press("{clear_line}{text}{down}")
  }

  form = window.press("{down.repeat(6)}{clear_line}outside")
  expect_to_be_quoted(form, "3 whole and 2 cut. The narrowest cut piece is 200 mm.")
  expect_to_be_quoted(window.press("\rfd "), "Spreading here would cut off 2 pieces of bare floor.")
  done = window.press("n{up.repeat(4)}{" ".repeat(4)}{down.repeat(4)}{" ".repeat(6)}")
  expect_to_be_quoted(done, "You're out after 20m 38s.")
  _ = window.press("q")
  expect window.session.has_quit()

  page = window.plan()
  (_, some(rest)) = page.cut_text("SETTING OUT") else panic("there's no SETTING OUT")
  expect readme.contains("```\nSETTING OUT{rest}```\n")
}
