import file_details
import system { FakeDisk }
import unix { FakeProcess, FileControl }

with Fs, Disk, FileInfo, FileControl = FakeDisk.new(), Process = FakeProcess.new()

// How a mark is seen while no intent of its is in force.
fn as_written(mark: Mark) -> LiveMark { LiveMark { mark, covered: mark.routers } }

fn marked(marks: [LiveMark]) -> List<Text> { marks.map(live => live.covered.join(" ")) }

test "a script yields only to marks that were made before its own" {
  folder = io.Folder.open_or_create("locks")
  first = place(folder, ["a", "b"])
  second = place(folder, ["b", "c"])
  marks = live(folder)
  expect marks == [as_written(first.mark), as_written(second.mark)]

  routers: List<Text> = ["a", "b", "c", "d"]
  expect routers.map(router => count_ahead(marks, first.mark, router)) == [0, 0, 0, 0]
  expect routers.map(router => count_ahead(marks, second.mark, router)) == [1, 1, 0, 0]
  expect routers.map(router => count_ahead(marks, none, router)) == [1, 2, 1, 0]
}

test "a new mark goes last in a long queue that others have left" {
  folder = io.Folder.open_or_create("locks")
  var queue = List<OwnMark>()
  for turn in 0..12 { queue.push(place(folder, ["r{turn}"])) }
  for at in [5, 0] { _ = queue.remove(at) }
  queue.push(place(folder, ["last"]))
  expect live(folder) == queue.map(own => as_written(own.mark))
}

test "a mark that moves keeps its place, and leaves its old routers" {
  folder = io.Folder.open_or_create("locks")
  var first = place(folder, ["a-long-name", "b"])
  _second = place(folder, ["c"])
  first.move_to(["d"])
  expect marked(live(folder)) == ["d", "c"]
}

test "a dead mark is removed, and other files are left alone" {
  folder = io.Folder.open_or_create("locks")
  for name in ["1-2-3.mark.lock", "notes.mark"] { folder.save(name, "") }
  _ = place(folder, ["a"])
  expect live(folder).is_empty()
  expect folder.list_names() == ["1-2-3.mark.lock", "notes.mark"]
}

test "a dead mark doesn't count while another script is looking at it" {
  folder = io.Folder.open_or_create("locks")
  name = copy place(folder, ["a"]).mark.name
  looking = folder.open(name)
  expect locks.try_lock(looking, :shared)
  expect live(folder).is_empty()
}

test "a dead mark doesn't count if this user may not remove it" {
  folder = io.Folder.open_or_create("locks")
  _ = place(folder, ["a"])
  FileControl.remove_in.answer_next(:failed(:denied))
  expect live(folder).is_empty() and folder.list_names().size == 1
}

test "a folder that's named like a mark is left alone" {
  folder = io.Folder.open_or_create("locks")
  folder.make_folders("2027-01-09.mark")
  expect live(folder).is_empty() and folder.list_names() == ["2027-01-09.mark"]
}

type Stray = file | folder | pipe | link_to_lock | broken_link

test "whatever else is named like a mark, only a waiter's is live" {
  folder = io.Folder.open_or_create("locks")
  own = place(folder, ["a"])
  _held = io.lock("locks/a.lock")
  stray: Path = "locks/5-6-7.mark"
  match each(Stray.all) {
    :file => io.save(stray, "a\n")
    :folder => io.make_folders(stray)
    :pipe => file_details.make_pipe(stray, 0o666)
    :link_to_lock => file_details.make_symlink("a.lock", stray)
    :broken_link => file_details.make_symlink("nowhere", stray)
  }

  expect live(folder) == [as_written(own.mark)]
}

test "a mark that can't be opened isn't taken for a dead one" {
  folder = io.Folder.open_or_create("locks")
  own = place(folder, ["a"])
  Fs.denied = ["locks/{own.mark.name}"]
  expect live(folder) fails io.Error { reason: :denied, .. }
}

test "a mark that was placed is seen, and is last, whatever ticket is before it" (ticket: u32) {
  folder = io.Folder.open_or_create("locks")
  earlier = each(ticket, u32.max_value() - 1, u32.max_value())
  _earlier = io.lock("locks/{earlier}-1-0.mark")
  own = place(folder, ["a"]) catch _ {
    expect earlier == u32.max_value()
    return
  }

  expect live(folder).last() == as_written(own.mark)
}

test "a mark that a full disk stops leaves no file" {
  folder = io.Folder.open_or_create("locks")
  Fs.free_bytes = 0
  expect place(folder, ["a"]) fails io.Error { reason: :full, .. }
  expect folder.list_names().is_empty()
}

test "a plan is in force from when its first piece is back, unless the rest never come" {
  folder = io.Folder.open_or_create("locks")
  pieces: List<Text> = ["b", "c:et0"]
  withdrawals.write_records(folder, pieces)
  var own = place(folder, ["a"])
  own.set_intent(:plan(Plan { routers: ["b", "c"], awaited: pieces, basis: "0" }))
  own.move_to(["d"])
  restorations.with_notice(folder, pieces, notice => {
    notice.begin()
    expect marked(live(folder)) == ["d"]
    withdrawals.restore(folder, [each(pieces)])
    expect marked(live(folder)) == ["b c"]
  })

  expect marked(live(folder)) == ["d"]
  withdrawals.restore(folder, pieces)
  expect marked(live(folder)) == ["b c"]
  own.set_intent(none)
  expect live(folder) == [as_written(own.mark)] and marked(live(folder)) == ["d"]
}

test "a queue is settled once each plan allows for the notices and the plans before it" {
  folder = io.Folder.open_or_create("locks")
  withdrawals.write_records(folder, ["a", "b"])
  notices = [Notice { name: "one", pieces: ["a", "b"] }]
  var first = place(folder, []), second = place(folder, [])
  second.set_intent(:plan(Plan {
    routers: ["a"],
    awaited: ["a"],
    basis: foresee(folder, notices, second.mark).basis,
  }))

  first.set_intent(:plan(Plan {
    routers: ["a"],
    awaited: ["a"],
    basis: foresee(folder, notices, first.mark).basis,
  }))

  expect foresee(folder, notices, none).unsettled == 1

  outlook = foresee(folder, notices, second.mark)
  expect outlook.unsettled == 0 and outlook.ahead == [first.mark]
  expect outlook.foreseen == Map.of_pairs([("a", 1)])
  second.set_intent(:plan(Plan { routers: ["b"], awaited: ["b"], basis: outlook.basis }))
  expect foresee(folder, notices, none).unsettled == 0

  later = foresee(folder, [Notice { name: "two", pieces: ["b"] }], none)
  expect later.unsettled == 2 and later.foreseen == Map.of_pairs([("b", 1)])
  expect later.ahead.map(mark => mark.foreseen(folder, Set.of(["b"])).join(" ")) == ["", "b"]
}

test "a mark that an older testbed has moved has no plan" {
  folder = io.Folder.open_or_create("locks")
  _file = locks.create_live(folder, "1-2-3.mark", "a\nplan b\nc\nd\n")
  expect live(folder)
    == [as_written(Mark { name: "1-2-3.mark", ticket: 1, pid: 2, routers: ["a"] })]
}

test "a reservation puts the mark on each piece's router once it's back, and replaces a plan" {
  folder = io.Folder.open_or_create("locks")
  pieces: List<Text> = ["b", "c:et0:1", "d:et0"]
  withdrawals.write_records(folder, pieces + ["d"])
  var own = place(folder, ["a"])
  own.set_intent(:plan(Plan { routers: ["a-long-name"], awaited: ["b"], basis: "0" }))
  own.set_intent(:reservation(Reservation {
    pieces,
    marked_ahead: ["d", "f"],
    notices: ["one", "two"],
  }))

  own.move_to(["e"])
  expect live(folder) == [as_written(own.mark)]

  withdrawals.restore(folder, ["b"])
  expect marked(live(folder)) == ["e b f"]
  withdrawals.restore(folder, pieces)
  expect marked(live(folder)) == ["e b c f"]
  own.set_intent(none)
  expect live(folder) == [as_written(own.mark)] and marked(live(folder)) == ["e"]
}

test "a reservation settles its mark for the notices that it has seen, and no plan behind it does" {
  folder = io.Folder.open_or_create("locks")
  (one, two) = (Notice { name: "one", pieces: ["a"] }, Notice { name: "two", pieces: ["b"] })
  var first = place(folder, []), second = place(folder, [])
  first.set_intent(:reservation(Reservation { pieces: ["a"], marked_ahead: [], notices: ["one"] }))
  second.set_intent(:plan(Plan {
    routers: [],
    awaited: ["a"],
    basis: foresee(folder, [one], second.mark).basis,
  }))

  expect foresee(folder, [one], none).unsettled == 1

  second.set_intent(:reservation(Reservation {
    pieces: ["a", "b"],
    marked_ahead: [],
    notices: ["one", "two"],
  }))

  expect foresee(folder, [one], none).unsettled == 0
  expect foresee(folder, [one, two], none).unsettled == 1
}
