// Keeps the picture and the sound from being written to the same file.
import file_details
import io
import unix { Terminal }

pub type SameFile {}

// /dev/tty stands for the terminal, but isn't the same file as it.
fn unalias(path: Path) -> Path {
  if Terminal.is_terminal(:output) and io.is_same_file(path, "/dev/tty") {
    "/dev/stdout"
  } else {
    path
  }
}

// Like `io.is_same_file`, but the file needn't exist yet.
fn is_same_file(first: Path, second: Path) -> Bool {
  if first.display() == second.display() { return true }

  // This comes before the links are resolved, since a link to a pipe leads to no path.
  if io.is_same_file(unalias(first), unalias(second)) { return true }

  a = file_details.resolve_link(first)
  b = file_details.resolve_link(second)
  io.is_within(a, b) and io.is_within(b, a)
}

// `picture` is none if it's to be printed.
pub fn refuse_same_file(picture: Path?, sound: Path) {
  // A path that can't be followed can't be written either, and that's reported when it's tried.
  is_same = is_same_file(picture else "/dev/stdout", sound) catch _ { false }
  if is_same { fail SameFile {} }
}
