// Saves an image, and recognises the places where that wouldn't be whole and exact.
import file_details
import io
import unix { Metadata }
import ./seal

// The place could only be written directly, as a device is, or a file that a descriptor names.
pub data NotReplaceable {}

// Any place but a stream is replaced by a rename, or not at all.
pub fn save(path: Path, image: [u8]) {
  // Whatever is named through /dev, `io.save` writes directly, where `io.save_with` refuses.
  claim before io.save(place, saved, _) { is_stream(place) returned true and saved == image }
  claim never uses files except [files.read, io.save, io.save_with]

  if is_stream(path) { return io.save(path, image) }
  io.save_with(path, add => add(image)) catch e {
    if e.reason == :invalid and io.stat(path)?.kind is some(:file | :char_device) {
      fail NotReplaceable {}
    }

    fail e
  }
}

// These hold no old image, and change no bytes. A terminal isn't one, since it may.
fn is_stream(path: Path) -> Bool {
  io.stat(path)?.kind is some(:pipe | :socket) or io.is_same_file(path, "/dev/null")
}

// Whether it's where standard output goes, by any name. /dev/null keeps nothing, so it never is.
pub fn is_standard_output(path: Path) -> Bool {
  place = file_details.metadata(path, follow: true) else return false
  output = file_details.metadata("/dev/stdout", follow: true) else return false
  if place.kind != :char_device or output.kind != :char_device { return place.is_same_file(output) }
  not io.is_same_file(path, "/dev/null") and device_of(place) == device_of(output)
}

// Whether it's the file that standard error goes to, by any name.
pub fn is_error_file(path: Path) -> Bool {
  io.stat(path)?.kind == :file and io.is_same_file(path, "/dev/stderr")
}

// Whether it holds an image, and standard error goes there too.
pub fn is_image_open_for_errors(path: Path) -> Bool {
  is_error_file(path) and io.open(path).read_exact(0, seal.magic.size) == seal.magic.bytes.list()
}

// Returns its major and minor numbers. /dev/tty has its own, but stands for another device.
fn device_of(file: Metadata) -> (Int, Int) {
  if file_details.metadata("/dev/tty", follow: true) is some(tty) and file.is_same_file(tty) {
    return controlling_terminal(io.read("/proc/self/stat")) else panic("it's as proc(5) says")
  }

  (file.major, file.minor)
}

// The terminal is the fifth field after the program's name, which is in parentheses.
fn controlling_terminal(status: [u8]) -> (Int, Int)? {
  fields = try status.cut_last(')').1
  number = try (try fields.words().get(4)).to_int()
  ((number >> 8) & 0xfff, (number & 0xff) | ((number >> 12) & 0xfff00))
}

expect controlling_terminal("71 (lathe) R 70 70 70 34819 70 0") == (136, 3)
expect controlling_terminal("71 (a) 1 (b) R 70 70 70 1083436 70 0") == (136, 300)
