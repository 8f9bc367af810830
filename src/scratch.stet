// The services' scratch folders, which last for one run.
import io

// `real_path` is how services are told of `top`, since they have another working folder.
pub type Scratch { top: io.Folder, pub readonly real_path: Text, used: Set<Text> = Set() }

// Every folder is made at the start, since a service may be given another's before that one runs.
pub fn Scratch.create(path: Path, services: [Text]) -> Scratch {
  top = io.Folder.open_to_edit(path)
  for service in services { top.make_folders(service, durable: false) }
  Scratch { top, real_path: io.real_path(path) }
}

// `files` has each file's name and contents. What an earlier launch left is removed, since it may
// have an old address in it.
pub fn Scratch.prepare(edit self, service: Str, files: [(Text, Text)]) {
  if not @used.add(service) {
    @top.remove_tree(service, durable: false)
    @top.make_folders(service, durable: false)
  }

  for (name, contents) in files { @top.save("{service}/{name}", contents, durable: false) }
}
