// Saves an image, and refuses the places where that wouldn't be whole and exact, or would do harm.
import file_details
import io
import unix { Metadata }
import ./seal

const not_replaceable = "an image can't be saved whole through a descriptor or to a device"

// The places where `pack` won't save, in the order of README.md's list. The list's last item, a
// pipe or a socket, isn't here, because `io.save` refuses that itself.
pub table ForbiddenPlace | message: Str? {
  // `check` finds these. The first has no message, since one would spoil the old image.
  image_open_for_errors  | none
  grammar                | "this is the grammar itself"
  standard_output        | "this is the standard output"
  link_to_errors         | "this is the standard error, so an image can't be saved whole there"
  // These only show when `save` tries to replace them.
  descriptor             | not_replaceable
  device                 | not_replaceable
}

// Refuses the places that can be recognised before there's an image to save.
pub fn check(path: Path, grammar: Path) fails ForbiddenPlace | io.Error {
  if is_error_file(path) and holds_image(path) { fail ForbiddenPlace.image_open_for_errors }
  if io.is_same_file(grammar, path) { fail ForbiddenPlace.grammar }
  if is_standard_output(path) { fail ForbiddenPlace.standard_output }
  if io.stat_no_follow(path)?.kind == :link and is_error_file(path) {
    fail ForbiddenPlace.link_to_errors
  }
}

// Any place but a stream is replaced by a rename, or not at all.
pub fn save(path: Path, image: [u8]) fails ForbiddenPlace | io.Error {
  // Whatever is named through /dev, `io.save` writes directly, where `io.save_with` refuses.
  claim before io.save(place, saved, _) { is_stream(place) returned true and saved == image }
  claim never uses files except [files.read, io.save, io.save_with]

  if is_stream(path) { return io.save(path, image) }
  io.save_with(path, add => add(image)) catch e {
    if e.reason != :invalid { fail e }
    match io.stat(path)?.kind {
      some(:file) => fail ForbiddenPlace.descriptor
      some(:char_device) => fail ForbiddenPlace.device
      else => fail e
    }
  }
}

// These hold no old image, and change no bytes. A terminal isn't one, since it may.
fn is_stream(path: Path) -> Bool {
  io.stat(path)?.kind is some(:pipe | :socket) or io.is_same_file(path, "/dev/null")
}

// Whether it's where standard output goes, by any name. /dev/null keeps nothing, so it never is.
pub fn is_standard_output(path: Path) -> Bool {
  place = file_details.metadata(path, follow: true) else return false
  output = file_details.metadata("/dev/stdout", follow: true) else return false
  if place.kind != :char_device or output.kind != :char_device { return place.is_same_file(output) }
  not io.is_same_file(path, "/dev/null") and device_of(place) == device_of(output)
}

// Whether it's the file that standard error goes to, by any name.
fn is_error_file(path: Path) -> Bool {
  io.stat(path)?.kind == :file and io.is_same_file(path, "/dev/stderr")
}

fn holds_image(path: Path) -> Bool {
  io.open(path).read_exact(0, seal.magic.size) == seal.magic.bytes.list()
}

// Returns its major and minor numbers. /dev/tty has its own, but stands for another device.
fn device_of(file: Metadata) -> (Int, Int) {
  if file_details.metadata("/dev/tty", follow: true) is some(tty) and file.is_same_file(tty) {
    return controlling_terminal(io.read("/proc/self/stat")) else panic("it's as proc(5) says")
  }

  (file.major, file.minor)
}

// The terminal is the fifth field after the program's name, which is in parentheses.
fn controlling_terminal(status: [u8]) -> (Int, Int)? {
  fields = try status.cut_last(')').1
  number = try (try fields.words().get(4)).to_int()
  ((number >> 8) & 0xfff, (number & 0xff) | ((number >> 12) & 0xfff00))
}

expect controlling_terminal("71 (lathe) R 70 70 70 34819 70 0") == (136, 3)
expect controlling_terminal("71 (a) 1 (b) R 70 70 70 1083436 70 0") == (136, 300)
