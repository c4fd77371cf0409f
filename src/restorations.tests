import system { FakeDisk }
import unix { FileControl }

with Fs, Disk, FileInfo, FileControl = FakeDisk.new()

fn announced(folder: io.Folder) -> List<Text> {
  returning(live(folder, folder.list_names())).keys().sorted()
}

test "a notice lasts as long as its work, beside any other" {
  folder = io.Folder.open_or_create("locks")
  with_notice(folder, ["elm", "oak:et-0/0/1"], () => {
    expect with_notice(folder, ["ash", "elm"], () => announced(folder))
      == ["ash", "elm", "oak:et-0/0/1"]
    expect announced(folder) == ["elm", "oak:et-0/0/1"]
  })

  expect folder.list_names().is_empty()
}

test "a dead notice is removed, and other files are left alone" {
  folder = io.Folder.open_or_create("locks")
  folder.save("elm.restoring", "elm")
  expect with_notice(folder, ["elm"], () => folder.read("gone")) fails io.Error { .. }
  expect folder.list_names().size == 2
  expect announced(folder).is_empty() and folder.list_names() == ["elm.restoring"]
}
