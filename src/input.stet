// Where the notebook is read from.
import io

// Standard input is a file too, after `< notebook.csv`.
pub type Input = named(Path) | redirected(io.File) | piped

pub fn Input.open(path: Path?) -> Input {
  if path is some(named) { return :named(named) }
  if io.open_stdin() is some(file) { :redirected(file) } else { :piped }
}

pub fn Input.read_all(self) -> List<u8> {
  match self {
    :named(path) => io.reader(path).read_all()
    :redirected(file) => file.read_all()
    :piped => io.read_stdin()
  }
}

pub fn Input.stat(self) -> io.Stat? {
  match self {
    :named(path) => io.stat(path)
    :redirected(file) => file.stat()
    :piped => none
  }
}
