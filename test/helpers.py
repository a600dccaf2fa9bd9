"""What the Python scripts share. This has no #! line, so it isn't run as a script itself."""
import os
import pathlib
import resource
import subprocess
import sys

program = os.environ["PROGRAM"]
sample = (pathlib.Path(__file__).parent / "../examples/lathe.grammar").read_text()

# A script tries all of its cases, and adds a line here for each one that fails.
failures = []


def finish():
    print("\n".join(failures))
    sys.exit(1 if failures else 0)


def image_of(grammar):
    """Leaves the grammar in the file `g`, and its image in `image`."""
    pathlib.Path("g").write_text(grammar)
    subprocess.run([program, "pack", "g", "-o", "image"], check=True, stdout=subprocess.DEVNULL)
    return pathlib.Path("image").read_bytes()


def names_of(descriptor):
    """Returns the ways to name a descriptor. One is through a link, which this makes."""
    if not os.path.islink("descriptors"):
        os.symlink("/dev/fd", "descriptors")
    stream = {0: ["/dev/stdin"], 2: ["/dev/stderr"]}.get(descriptor, [])
    lists = ["/dev/fd", "//dev/./fd", "/proc/self/fd", "descriptors"]
    return stream + [f"{each}/{descriptor}" for each in lists]


def pack_holding(name, place, descriptor, room=None):
    """Packs `g` to the name, with `place` as the descriptor of that number. Returns the exit code.

    A limit of `room` bytes on a file's size stands in for a full disk.
    """

    def set_up():
        os.dup2(place, descriptor)
        if room is not None:
            resource.setrlimit(resource.RLIMIT_FSIZE, (room, room))

    return subprocess.run(
        [program, "pack", "g", "-o", name], stdout=subprocess.DEVNULL, stderr=subprocess.DEVNULL,
        close_fds=False, preexec_fn=set_up, timeout=30,
    ).returncode
