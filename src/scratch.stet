// The scratch folders, which last for one run. Each member of the plan has one.
import io

// `real_path` is how members are told of `top`, since they have another working folder. `stale`
// has the members whose folders are waiting to be emptied.
pub type Scratch { top: io.Folder, pub readonly real_path: Text, stale: List<Text> = [] }

// Every folder is made at the start, since a member may be given another's before that one runs.
pub fn Scratch.create(path: Path, members: [Text]) -> Scratch {
  top = io.Folder.open_to_edit(path)
  for member in members { top.make_folders(member, durable: false) }
  Scratch { top, real_path: io.real_path(path) }
}

// What's in the folder will be removed, since it may have an old address in it.
pub fn Scratch.mark_stale(edit self, member: Str) { @stale.push(member) }

// `files` has each file's name and contents. Every stale folder is emptied first, and not just this
// member's. By now all that's outdated has stopped, and what's launched next may use any of them.
pub fn Scratch.prepare(edit self, member: Str, files: [(Text, Text)]) {
  while @stale.pop() is some(owner) { @empty(owner) }
  for (name, contents) in files { @top.save("{member}/{name}", contents, durable: false) }
}

// The folder itself stays, since another member may be working in it or watching it. But the
// member may have removed it, or put a link in its place.
fn Scratch.empty(self, member: Str) {
  if @top.stat(member)?.kind != :folder {
    @top.remove_tree(member, durable: false)
    @top.make_folders(member, durable: false)
  }

  for name in @top.list_names(member) { @top.remove_tree("{member}/{name}", durable: false) }
}
