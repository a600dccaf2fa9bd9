#!/usr/bin/env python3
"""Packs to where standard output or standard error goes, for each kind of place and by each name.

This checks which of those are refused, and with what message. It also checks that other places
aren't mistaken for standard output, wherever that goes.
"""
import fcntl
import os
import pathlib
import socket
import subprocess
import termios
import tty

from helpers import failures, finish, image_of, program

image = image_of('job : %empty | job "cut" "x" NUMBER NEWLINE ;\n')
pathlib.Path("job").write_text("cut x 1\n")
subprocess.run([program, "run", "image", "job"], check=True, stdout=subprocess.DEVNULL)
os.symlink("/dev/stdout", "to_stdout")

# Each kind of place, with its own names. A log is a file that isn't empty.
files = ["saved", "saved.hard", "saved.soft"]
names = {
    "file": files,
    "log": files,
    "pipe": [],
    "socket": [],
    "terminal": ["{path}", "/dev/tty"],
    "null": ["/dev/null"],
}


class Place:
    """`fd` writes to it, `path` names it if anything does, and `before` is what it first held."""

    def __init__(self, kind, name):
        self.kind, self.path, self.before = kind, None, b""
        if kind in ["file", "log"]:
            self.path, self.before = name, b"earlier\n" if kind == "log" else b""
            for path in [name, f"{name}.hard", f"{name}.soft"]:
                pathlib.Path(path).unlink(missing_ok=True)
            pathlib.Path(name).write_bytes(self.before)
            os.link(name, f"{name}.hard")
            os.symlink(name, f"{name}.soft")
            self.fd = os.open(name, os.O_WRONLY | os.O_APPEND)
        elif kind == "null":
            self.fd, self.path = os.open("/dev/null", os.O_WRONLY), "/dev/null"
        elif kind == "pipe":
            self.reader, self.fd = os.pipe()
        elif kind == "socket":
            self.reader, self.fd = [end.detach() for end in socket.socketpair()]
        else:
            self.reader, self.fd = os.openpty()
            tty.setraw(self.fd)
            self.path = os.ttyname(self.fd)

    def close(self, name=None):
        """Returns what it holds. A save may have replaced the file that has this name."""
        os.close(self.fd)
        if self.kind in ["file", "log", "null"]:
            return pathlib.Path(name if name in files else self.path).read_bytes()
        held = b""
        with open(self.reader, "rb", buffering=0) as reader:
            try:
                while chunk := reader.read(4096):
                    held += chunk
            except OSError:  # That's how a terminal ends.
                pass
        return held


def pack(name, place, output, errors=subprocess.PIPE):
    """If `place` is a terminal, it's the one that /dev/tty stands for. `output` may be /dev/tty."""

    def set_up():
        if place.kind == "terminal":
            fcntl.ioctl(place.fd, termios.TIOCSCTTY, 0)
        os.dup2(os.open(output, os.O_WRONLY) if output == "/dev/tty" else output, 1)

    return subprocess.run(
        [program, "pack", "g", "-o", name.format(fd=place.fd, path=place.path)],
        stderr=errors, pass_fds=[place.fd], start_new_session=True, preexec_fn=set_up, timeout=30,
    )


def expect(case, found, wanted):
    if found != wanted:
        failures.append(f"{case}: expected {wanted!r:.60}, but got {found!r:.60}")


def check_standard_output(kind, name, is_through_tty):
    place = Place(kind, "saved")
    run = pack(name, place, "/dev/tty" if is_through_tty else place.fd)
    found = (run.returncode, b"standard output" in run.stderr, place.close(name))
    wanted = (0, False, b"") if kind == "null" else (2, True, place.before)
    expect(f"-o {name} is the {kind} that output goes to", found, wanted)


def check_elsewhere(kind, name, output_kind):
    place, output = Place(kind, "saved"), Place(output_kind, "report")
    run = pack(name, place, output.fd)
    output.close()
    wanted = {"null": (0, b""), "terminal": (2, b"")}.get(kind, (0, image))
    found = (run.returncode, place.close(name))
    expect(f"-o {name}, with output to a {output_kind}", found, wanted)


def check_standard_error(kind, name):
    place, output = Place(kind, "saved"), Place("null", "report")
    run = pack(name, place, output.fd, errors=place.fd)
    output.close()
    held = place.close()
    case = f"-o {name} is the {kind} that errors go to"
    if kind == "pipe" or name == "saved":
        expect(case, (run.returncode, held), (0, image))
    else:
        found = (run.returncode, image in held, b"an image can't be saved whole" in held)
        expect(case, found, (2, False, True))


streams = ["/dev/stdout", "/dev/fd/1", "/proc/self/fd/1", "/dev/fd/{fd}", "to_stdout"]
for kind, own_names in names.items():
    for name in own_names + ([] if kind == "null" else streams):
        for is_through_tty in [False, True] if kind == "terminal" else [False]:
            check_standard_output(kind, name, is_through_tty)
    for name in own_names:
        for output_kind in names:
            check_elsewhere(kind, name, output_kind)

for name in ["/dev/stderr", "/dev/fd/2"]:
    for kind in ["file", "log", "pipe", "terminal"]:
        check_standard_error(kind, name)
check_standard_error("log", "saved")

finish()
