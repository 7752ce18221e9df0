// The ways in which an operator can give a copy's folder a second name.
import file_details
import io

pub type SecondName = link | snapshot

// Does what `ln -s TARGET NAME` or `cp -al TARGET NAME` does in g/copies.
pub fn SecondName.make(self, target: Str, name: Str) {
  if self is :link {
    return file_details.make_symlink_below(io.Folder.open_to_edit("g/copies"), name, target)
  }

  io.make_folders("g/copies/{name}")
  for file in io.list_names("g/copies/{target}") {
    file_details.make_hard_link("g/copies/{target}/{file}", "g/copies/{name}/{file}")
  }
}
