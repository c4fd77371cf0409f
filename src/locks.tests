import system { FakeDisk }

with Fs, Disk, FileInfo, FileControl = FakeDisk.new()

fn taken(folder: io.Folder) -> List<Text> {
  routers.filter(router => look(folder, router) is :taken)
}

const routers: List<Text> = ["c", "a", "b"]

fn fresh_folder() -> io.Folder {
  folder = io.Folder.open_or_create("locks")
  expect taken(folder).is_empty()
  folder
}

test "looking makes lock files that any user can take" {
  folder = fresh_folder()
  expect folder.list_names() == ["a.lock", "b.lock", "c.lock"]
  expect file_details.metadata_in(folder, "a.lock")?.mode == 0o666
}

test "routers are taken until their locks are dropped" {
  folder = fresh_folder()
  taking = take_all(folder, ["c", "a"])
  expect taken(folder) == ["c", "a"]
  _ = take taking
  expect taken(folder).is_empty()
}

test "a collision leaves nothing taken" {
  folder = fresh_folder()
  theirs = each(routers)
  _stranger = io.lock("locks/{theirs}.lock")
  taking = take_all(folder, routers)
  expect taking is :collided(router) and router == theirs
  expect taken(folder) == [theirs]
}

test "every script tries for its routers in the same order" {
  folder = fresh_folder()
  _others = take_all(folder, routers)
  expect take_all(folder, each(routers, routers.reversed())) is :collided(router) and router == "a"
}

test "a script that's looking at a router doesn't make it seem taken" {
  folder = fresh_folder()
  _looking = io.lock("locks/a.lock", shared: true)
  expect taken(folder).is_empty()
}

test "a file that was replaced after it was opened isn't the router's lock" {
  folder = fresh_folder()
  file = folder.open("a.lock")
  expect still_has_name(folder, file, "a.lock")
  folder.remove("a.lock")
  expect not still_has_name(folder, file, "a.lock")
  folder.save("a.lock", "")
  expect not still_has_name(folder, file, "a.lock")
}
