#!/usr/bin/env python3
"""Packs to a file by every kind of name, however it's held open, with and without room for it.

Either pack exits with 0 and the place holds just the image, or it exits with 2, none of the image
is there, and an old image is as it was.
"""
import itertools
import os
import pathlib
import resource
import subprocess
import sys
import tty

program = os.environ["PROGRAM"]
saved = pathlib.Path("saved")


def image_of(grammar):
    pathlib.Path("g").write_text(grammar)
    subprocess.run([program, "pack", "g", "-o", "image"], check=True, stdout=subprocess.DEVNULL)
    return pathlib.Path("image").read_bytes()


old_image = image_of('job : "stop" ;')
image = image_of((pathlib.Path(__file__).parent / "../examples/lathe.grammar").read_text())
folder = os.open(".", os.O_RDONLY)
os.set_inheritable(folder, True)
os.symlink("saved", "to_saved")
os.symlink("/dev/fd", "descriptors")
failures = []


def pack(name, place, descriptor, room=None):
    """Returns the exit code. The program has `place` as its descriptor of that number."""

    def set_up():
        os.dup2(place, descriptor)
        if room is not None:
            resource.setrlimit(resource.RLIMIT_FSIZE, (room, room))

    return subprocess.run(
        [program, "pack", "g", "-o", name], stdout=subprocess.DEVNULL, stderr=subprocess.DEVNULL,
        close_fds=False, preexec_fn=set_up, timeout=30,
    ).returncode


def names_of(descriptor):
    stream = {0: ["/dev/stdin"], 2: ["/dev/stderr"]}.get(descriptor, [])
    lists = ["/dev/fd", "//dev/./fd", "/proc/self/fd", "descriptors"]
    return stream + [f"{each}/{descriptor}" for each in lists]


def check_file(name, descriptor, before, flags, offset, room):
    saved.write_bytes(before)
    place = os.open(saved, flags)
    os.lseek(place, offset, os.SEEK_SET)
    code = pack(name, place, descriptor, room)
    os.close(place)
    held = saved.read_bytes()
    if code == 0:
        is_right = held == image
    elif descriptor == 2 and before == old_image:
        is_right = code == 2 and held == before
    elif name == "saved" and room is None:
        is_right = False  # Refusing everything won't do.
    elif descriptor == 2:
        is_right = code == 2 and image[:8] not in held  # A log gets the message.
    else:
        is_right = code == 2 and held == before
    if not is_right:
        failures.append(
            f"-o {name} over {before[:4]}, open as {descriptor} with flags {flags} at {offset}, "
            f"with room for {room}: exit code {code}, and {len(held)} bytes"
        )


def check_terminal(name, descriptor, is_raw):
    """Unless it's raw, a terminal changes the bytes that look like line breaks."""
    reader, place = os.openpty()
    if is_raw:
        tty.setraw(place)
    outputs = {"stdout": subprocess.PIPE, "stderr": subprocess.DEVNULL}
    with subprocess.Popen(["cat"], stdin=reader, **outputs) as cat:
        code = pack(name.format(path=os.ttyname(place)), place, descriptor)
        os.close(place)
        held = cat.stdout.read()
    os.close(reader)
    if not (held == image if code == 0 else code == 2 and image[:8] not in held):
        failures.append(f"-o {name}, a terminal: exit code {code}, and {len(held)} bytes")


for descriptor in [0, 2, 9]:
    for name in ["saved", "to_saved", f"/dev/fd/{folder}/saved"] + names_of(descriptor):
        for case in itertools.product(
            [old_image, b"", b"earlier\n"],
            [os.O_RDONLY, os.O_RDWR, os.O_WRONLY | os.O_APPEND],
            [0, 4],
            [None, 4096],
        ):
            check_file(name, descriptor, *case)
    for name in ["{path}"] + names_of(descriptor):
        for is_raw in [False, True]:
            check_terminal(name, descriptor, is_raw)

print("\n".join(failures))
sys.exit(1 if failures else 0)
