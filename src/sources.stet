// Finds where each input comes from, and reads it. The claims about reading are in src/main.stet,
// where they cover the whole program.
import cli
import file_details
import io
import unix

// `path` is none for standard input. That isn't read by its path, because the terminal takes its
// place as the source of keys only once it has been read to its end.
pub type Source { pub readonly name: Text, path: Path? }

pub data Unreadable { message: LogLine }

// The input is read whole, and takes many times its size in memory.
const max_mebibytes = 64
const max_bytes = max_mebibytes * 1024 * 1024

const stdin_paths: List<Text> = ["/dev/stdin", "/dev/fd/0", "/proc/self/fd/0"]

// Fails if the name leads to a terminal.
pub fn locate(file: cli.FileOrDash) -> Source {
  path = if is_stdin(file) { none } else { file.path() }
  is_typed = if path is some(named) {
    leads_to_tty_device(named)
  } else {
    Terminal.is_terminal(:input)
  }

  if not is_typed { return Source { name: file.text(), path } }
  fail Unreadable {
    message: "{file.text()}: a terminal may change text, so pipe it in or save it to a file",
  }
}

// A stream can be read only once, so any name for the one on standard input means standard input.
// A file's own name doesn't. Some shells make their pipes of sockets.
pub fn is_stdin(file: cli.FileOrDash) -> Bool {
  path = file.path() else return true
  if stdin_paths.has(file.text()) { return true }
  named = look_up(path) else return false
  stdin = look_up("/dev/stdin") else return false
  (named.device, named.inode) == (stdin.device, stdin.inode)
    and (stdin.kind is :pipe | :socket or Terminal.is_terminal(:input))
}

// These are Linux's numbers for /dev/tty and for the pseudo-terminals.
fn leads_to_tty_device(path: Path) -> Bool {
  named = look_up(path) else return false
  named.kind is :char_device and (named.major, named.minor) is (5, 0) | (136..=143, _)
}

// Returns what a name leads to. If that can't be found out, reading it will say why.
fn look_up(path: Path) -> unix.Metadata? {
  file_details.metadata(path, follow: true) catch _ { none }
}

pub fn Source.read(self) -> List<u8> {
  {
    if @path is some(path) { return io.read(path, max_bytes) }
    io.read_stdin(max_bytes)
  } catch e {
    if e.reason is not :too_large { fail Unreadable { message: "{e}" } }
    fail Unreadable {
      message: "{@name}: over the limit of {max_mebibytes} MiB ({max_bytes} bytes)",
    }
  }
}
