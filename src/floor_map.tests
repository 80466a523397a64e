import ./form { Form }
import ./room { Door }
import ./samples { plain_setup }

fn picture(rehearsal: Rehearsal, size: (Int, Int), zoom: Zoom, marks: Marks = Marks {}) -> Text {
  var frame = Frame.new(size)
  draw(edit frame, rehearsal, marks, zoom)
  frame.text()
}

fn sample() -> Rehearsal {
  :job(job) = Form.sample().read() else panic("the sample isn't a job")
  Rehearsal.new(job)
}

test "the map shows each piece's state, the aim and the figure" {
  var rehearsal = Rehearsal.new(Job.new(plain_setup(1000, 1000)))
  rehearsal.act(:fetch)
  rehearsal.act(:spread(2))
  marks = Marks { aim: 2, in_reach: Set.of([2, 3]), isolated: Set.of([1]) }
  expect picture(rehearsal, (21, 15), :close, marks).lines() == [
    "┏━━━━━━━━━━━━━━━━━━━┓",
    "┃         │!!!!!!!!!┃",
    "┃         │!!!!!!!!!┃",
    "┃         │!!!!!!!!!┃",
    "┃         │!!!!!!!!!┃",
    "┃─────────┼─────────┃",
    "┃≈≈≈≈≈≈≈≈≈│·········┃",
    "┃≈≈≈≈≈≈≈≈≈│·········┃",
    "┃≈≈≈≈◆≈≈≈≈│·········┃",
    "┃≈≈≈≈≈≈≈≈≈│·········┃",
    "┃─╭───────╮━━━━━━━━━┛",
    "┃ │   O   │",
    `┃ │  /|\  │`,
    "┃ │  _Λ_  │",
    "┃ ╰───────╯",
  ]
}

test "a large room scrolls with her, unless she asks for all of it" {
  rehearsal = Rehearsal.new(Job.new(plain_setup(9000, 9000)))
  close = picture(rehearsal, (54, 20), :close)
  expect close.contains("_Λ_") and not close.contains("┓")

  whole = picture(rehearsal, (54, 20), :whole_room)
  expect whole.contains("@") and whole.contains("┓")
}

test "the doors, the fixture and the supplies are shown, but a plan leaves out what moves" {
  expect picture(sample(), (54, 20), :close).contains(each("WC", "///", "stock"))
  plan = picture(sample(), (54, 20), :plan, Marks { numbers: Map.of_pairs([(1, 17)]) })
  expect plan.contains("exit") and plan.contains("17") and not plan.contains("stock")
}

test "any size of screen can be drawn on" {
  size = (each(0, 1, 2, 9, 400), each(0, 1, 2, 5, 150))
  expect picture(sample(), size, each(Zoom.all), Marks { aim: 0 }).lines().size <= size.1
}

test "the far wall of a hallway is whole, opposite its door" {
  var setup = plain_setup(6000, 900)
  setup.room.exit = Door { wall: :near, start: 2000, width: 800 }
  shown = picture(Rehearsal.new(Job.new(setup)), (40, 15), :whole_room)
  expect shown.contains("┏{"━".repeat(29)}┓")
}
