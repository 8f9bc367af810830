// The services' scratch folders, which last for one run. A job has one as a service does.
import io

// `real_path` is how services are told of `top`, since they have another working folder. `stale`
// has the services whose folders are waiting to be emptied.
pub type Scratch { top: io.Folder, pub readonly real_path: Text, stale: List<Text> = [] }

// Every folder is made at the start, since a service may be given another's before that one runs.
pub fn Scratch.create(path: Path, services: [Text]) -> Scratch {
  top = io.Folder.open_to_edit(path)
  for service in services { top.make_folders(service, durable: false) }
  Scratch { top, real_path: io.real_path(path) }
}

// What's in the folder will be removed, since it may have an old address in it.
pub fn Scratch.mark_stale(edit self, service: Str) { @stale.push(service) }

// `files` has each file's name and contents. Every stale folder is emptied first, and not just this
// service's. By now all that's outdated has stopped, and what's launched next may use any of them.
pub fn Scratch.prepare(edit self, service: Str, files: [(Text, Text)]) {
  while @stale.pop() is some(owner) { @empty(owner) }
  for (name, contents) in files { @top.save("{service}/{name}", contents, durable: false) }
}

// The folder itself stays, since another service may be working in it or watching it. But the
// service may have removed it, or put a link in its place.
fn Scratch.empty(self, service: Str) {
  if @top.stat(service)?.kind != :folder {
    @top.remove_tree(service, durable: false)
    @top.make_folders(service, durable: false)
  }

  for name in @top.list_names(service) { @top.remove_tree("{service}/{name}", durable: false) }
}
