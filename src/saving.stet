// Saves the two pictures and a generated drawing, without ever costing the artist a file of hers.
import cli
import file_details
import io

// Why a run won't use the file that was named for a drawing, or one where a picture would go.
pub type Refusal =
  | taken(file: Text)
  | named_like_picture(file: Text)
  | same_as_picture(file: Text, picture: Text)
  | link_at_picture(picture: Text)

Refusal is Shown {
  fn text(self) -> LogLine {
    match self {
      :taken(file) =>
        "{file} holds something other than this drawing. Delete it, or pick another name."
      :named_like_picture(file) =>
        "{file} is named like one of the pictures. Give the drawing another name."
      :same_as_picture(file, picture) => "{file} is {picture} under another name. Move the drawing to a file of its own, or pick another output folder."
      :link_at_picture(picture) =>
        "{picture} is a symbolic link. Remove it, or pick another output folder."
    }
  }
}

const ornament_name: Str = "ornament.svg"
const key_name: Str = "key.svg"

// The name goes in as data, so a save can't follow a link there, however late the link was made.
fn picture_path(folder: Path, name: Str) -> Path { "{folder}/{name}" }

// Refuses a run whose pictures would be saved through a link, or over its drawing.
fn check_picture_files(folder: Path, drawing_file: cli.File?) {
  for name in [ornament_name, key_name] {
    path = picture_path(folder, name)
    found = file_details.metadata(path, follow: false) else continue
    if found.kind is :link { fail Refusal.link_at_picture(path.display()) }
    if drawing_file is some(file) and io.is_same_file(file.path(), path) {
      fail Refusal.same_as_picture(file.text(), path.display())
    }
  }
}

fn is_named_like_picture(path: Path) -> Bool {
  path.name() is some(name) and (name.bytes == key_name.bytes or name.bytes == ornament_name.bytes)
}

// Refuses a run whose files are in each other's way, before it has read or changed any of them.
pub fn check_files(folder: Path, drawing_file: cli.File?) {
  if drawing_file is some(file) and is_named_like_picture(file.path()) {
    fail Refusal.named_like_picture(file.text())
  }

  check_picture_files(folder, drawing_file)
}

// A run keeps the lock until it ends, so that one which is refused can't remove the folder from it.
pub fn open_folder(folder: Path) -> io.Lock {
  io.make_folders(folder)

  // A refused run may have just removed the folder. Without the slash, io.lock would then make an
  // empty file in its place.
  io.lock("{folder}/")
}

fn holds(path: Path, text: Str) -> Bool {
  found = io.stat(path) else return false
  found.kind is :file and found.size == text.size and io.read(path) == text.bytes
}

// The folder comes before the drawing, which may be inside it.
pub fn open_folder_with_drawing(folder: Path, file: cli.File, text: Str) -> io.Lock {
  if io.exists(file.path()) and not holds(file.path(), text) { fail Refusal.taken(file.text()) }

  is_new = not io.exists(folder)
  lock = open_folder(folder)
  io.save_new(file.path(), text) catch io.Error { reason: :exists, .. } {
    // It may have been saved since we looked, or have a path such as FOLDER/../motif.txt.
    if not holds(file.path(), text) {
      if is_new { _ = io.remove_folder_if_empty(folder) }
      fail Refusal.taken(file.text())
    }
  }

  lock
}

// The old key goes first, so that a run which is cut short can't leave it beside a new ornament.
fn save_pair(folder: Path, ornament_svg: Str, key_svg: Str) {
  io.remove(picture_path(folder, key_name))
  io.save(picture_path(folder, ornament_name), ornament_svg)
  io.save(picture_path(folder, key_name), key_svg)
}

pub fn save_pictures(folder: Path, drawing_file: cli.File?, ornament_svg: Str, key_svg: Str) {
  // Links may have been made since the run began, and on a disk that ignores case, a drawing that
  // was just saved as Key.svg is now key.svg too.
  check_picture_files(folder, drawing_file)
  save_pair(folder, ornament_svg, key_svg)
}
