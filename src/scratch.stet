// The services' scratch folders, which last for one run.
import io

// `real_path` is how services are told of `top`, since they have another working folder.
pub type Scratch { top: io.Folder, pub readonly real_path: Text }

// Every folder is made at the start, since a service may be given another's before that one runs.
pub fn Scratch.create(path: Path, services: [Text]) -> Scratch {
  top = io.Folder.open_to_edit(path)
  for service in services { top.make_folders(service, durable: false) }
  Scratch { top, real_path: io.real_path(path) }
}

// `files` has each file's name and contents.
pub fn Scratch.prepare(self, service: Str, files: [(Text, Text)]) {
  for (name, contents) in files { @top.save("{service}/{name}", contents, durable: false) }
}
