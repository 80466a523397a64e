// These tests run the real main on a fake terminal. Time is simulated, so waiting takes no time.
import sockets { FakeSignals }
import system { FakeDisk, FakeEnv, FakeLog, FakeStdin, FakeStdout }
import unix { FakeTerminal }
import ./samples { cupboard_keys }

with Env = FakeEnv.new(),
  Fs, Disk, FileInfo, FileControl = FakeDisk.new(),
  Log = FakeLog.new(),
  Signals = FakeSignals.new(),
  Stdin = FakeStdin { input: [], stays_open: true },
  Stdout, Console = FakeStdout.new(),
  Terminal = FakeTerminal.new()

// Keys that enter a passage of three whole tiles on the form.
const passage_keys =
  "\x15800x1200\t\x15800 at 0\t\x15\t\x15\t\x15800x400\t\x150\t\t\t\t\x151000\t\t\x15outside"

test "Esc quits, and the terminal is put back" {
  // If the key were lost, the program would rightly keep running.
  run_as_written()
  Stdin.after(1s, "\x1b")
  expect main() == 0 and Terminal.mode is :normal
  expect Stdout.out.contains("Tiling")
}

test "Ctrl-C isn't a success" {
  run_as_written()
  Stdin.after(1s, "\x03")
  expect main() == 130
}

test "the terminal is put back after SIGTERM" {
  run_as_written()  // If the signal were lost, the program would rightly keep running.
  Signals.after(1s, :term)
  _ = main()
  expect Terminal.mode is :normal and Signals.exit_signal == :term
}

test "it says so if there's no terminal" {
  Terminal.attached = false
  expect main() == 1 and Log.lines.any(line => line.contains("can't use the terminal"))
}

test "a finished plan is printed and saved, after a quit, Ctrl-C or a signal" {
  run_as_written()
  Env.arguments = ["--save", "plan.txt"]
  Stdin.after(1s, cupboard_keys)
  key = each("q", "\x03", "")
  if key.is_empty() { Signals.after(2s, :term) } else { Stdin.after(2s, key) }
  _ = main()

  saved = io.read_text("plan.txt")
  expect saved.starts_with("LAYING PLAN") and saved.contains("CUT PIECES")
  expect Stdout.out.ends_with(saved)
}

test "a plan that can't be saved is still printed" {
  run_as_written()
  Env.arguments = ["--save", "missing/plan.txt"]
  Stdin.after(1s, "{cupboard_keys}q")
  expect main() == 1 and Stdout.out.contains("LAYING ORDER")
  expect Log.lines.any(line => line.contains("can't save the plan"))
}

test "an unfinished rehearsal leaves the file alone" {
  run_as_written()
  io.save("plan.txt", "an older plan")
  Env.arguments = ["--save", "plan.txt"]
  Stdin.after(1s, "\rfqy")
  expect main() == 0 and io.read_text("plan.txt") == "an older plan"
}

test "with no finished rehearsal, it says that there's no plan, and writes no file" {
  run_as_written()
  Env.arguments = ["--save", "plan.txt"]
  Stdin.after(1s, "{passage_keys}\rfur\rfuq")
  expect main() == 0 and not io.exists("plan.txt")
  expect Log.lines == ["tiling: no rehearsal was finished, so there's no plan to save"]
}

test "the plan that's printed and saved has the times from Ctrl-T" {
  run_as_written()
  Env.arguments = ["--save", "plan.txt"]
  Stdin.after(1s, "{passage_keys}\rf      r{"\t".repeat(7)}\x153h{"\t".repeat(6)}\x152m\x14q")
  expect main() == 0

  saved = io.read_text("plan.txt")
  expect saved.contains("You're out after 11m. The last tile has set after 3h 11m.")
  expect Stdout.out.ends_with(saved)
}
