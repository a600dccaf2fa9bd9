// Recognises the places where an image would be saved together with other bytes.
import file_details
import io
import unix { Metadata }

// Whether it's where standard output goes, by any name. /dev/null keeps nothing, so it never is.
pub fn is_standard_output(path: Path) -> Bool {
  place = file_details.metadata(path, follow: true) else return false
  output = file_details.metadata("/dev/stdout", follow: true) else return false
  if place.kind != :char_device or output.kind != :char_device { return place.is_same_file(output) }
  not io.is_same_file(path, "/dev/null") and device_of(place) == device_of(output)
}

// A save by a link such as /dev/stderr doesn't replace that file, but adds to what it holds.
pub fn adds_to_standard_error(path: Path) -> Bool {
  io.stat_no_follow(path)?.kind == :link
    and io.is_same_file(path, "/dev/stderr")
    and io.stat(path) is some(file)
    and file.kind == :file
    and file.size > 0
}

// Returns its major and minor numbers. /dev/tty has its own, but stands for another device.
fn device_of(file: Metadata) -> (Int, Int) {
  if file_details.metadata("/dev/tty", follow: true) is some(tty) and file.is_same_file(tty) {
    return controlling_terminal(io.read("/proc/self/stat")) else panic("it's as proc(5) says")
  }

  (file.major, file.minor)
}

// The terminal is the fifth field after the program's name, which is in parentheses.
fn controlling_terminal(status: [u8]) -> (Int, Int)? {
  fields = try status.cut_last(')').1
  number = try (try fields.words().get(4)).to_int()
  ((number >> 8) & 0xfff, (number & 0xff) | ((number >> 12) & 0xfff00))
}

expect controlling_terminal("71 (lathe) R 70 70 70 34819 70 0") == (136, 3)
expect controlling_terminal("71 (a) 1 (b) R 70 70 70 1083436 70 0") == (136, 300)
