import system { FakeDisk }
import unix { FileControl }

with Fs, Disk, FileInfo, FileControl = FakeDisk.new()

fn announced(folder: io.Folder) -> List<Text> {
  returning(live(folder, folder.list_names())).keys().sorted()
}

test "a piece that's back leaves a notice, unless that's the one that's putting it back" {
  folder = io.Folder.open_or_create("locks")
  withdrawals.write_records(folder, ["ash", "elm"])
  with_notice(folder, ["ash", "elm"], notice => {
    withdrawals.restore(folder, ["ash"])
    expect announced(folder) == ["elm"]
    withdrawals.restore(folder, ["elm"])
    expect live(folder, folder.list_names()).is_empty()
    notice.begin()
    expect announced(folder) == ["ash", "elm"]
  })
}

test "a notice lasts as long as its work, beside any other" {
  folder = io.Folder.open_or_create("locks")
  withdrawals.write_records(folder, ["ash", "elm", "oak:et-0/0/1"])
  with_notice(folder, ["elm", "oak:et-0/0/1"], _ => {
    expect with_notice(folder, ["ash", "elm"], _ => announced(folder))
      == ["ash", "elm", "oak:et-0/0/1"]
    expect announced(folder) == ["elm", "oak:et-0/0/1"]
  })

  expect not folder.list_names().any(name => name.ends_with(suffix))
}

test "a dead notice is removed, and other files are left alone" {
  folder = io.Folder.open_or_create("locks")
  folder.save("elm.restoring", "elm")
  expect with_notice(folder, ["elm"], _ => folder.read("gone")) fails io.Error { .. }
  expect folder.list_names().size == 2
  expect announced(folder).is_empty() and folder.list_names() == ["elm.restoring"]
}
