import system { FakeDisk }
import unix { FakeProcess, FileControl }
import ./lab as labs
import ./request as requests

with Fs, Disk, FileInfo, FileControl = FakeDisk.new(), Process = FakeProcess.new()

// Looks once and plans once, and returns the routers of the plan in the mark's file.
fn Waiter.planned_routers(edit self, folder: io.Folder) -> List<Text> {
  _ = @survey(folder, [])
  @await_next_look(folder, 0s, Clock.monotonic() + 1h)
  marks.live(folder)[0].mark.plan()?.routers else []
}

type Outage = unusable | withdrawn | elsewhere

test "a plan is dropped if one of its routers goes out, even before another has been found" {
  folder = io.Folder.open_or_create("locks")
  withdrawals.write_records(folder, ["x"])
  lab = labs.parse("router x mx\nrouter y mx\nrouter z mx\ncable x:0 y:0\ncable x:1 z:1")
  var waiter = Waiter {
    request: requests.parse("router a\nrouter b\ncable a b"),
    pace: Pace(1),
    lab,
  }

  waiter.own_mark = marks.place(folder, [])
  _notice = locks.create_live(folder, "0123456789abcdef.restoring", "x")
  waiter.pace.next_turn = 100
  expect waiter.planned_routers(folder) == ["x", "y"]

  outage = each(Outage.all)
  match outage {
    :unusable => {
      folder.remove("y.lock")
      folder.make_folders("y.lock")
    }
    :withdrawn => withdrawals.write_records(folder, ["y"])
    :elsewhere => withdrawals.write_records(folder, ["z"])
  }

  waiter.pace.next_turn = 1
  expect waiter.planned_routers(folder) == if outage is :elsewhere { ["x", "y"] } else { [] }

  // A longer turn shows that it was left undecided. A plan that still stands needs no more.
  expect waiter.pace.next_turn == if outage is :elsewhere { 1 } else { 2 }
}
