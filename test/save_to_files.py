#!/usr/bin/env python3
"""Packs to a file by every kind of name, however it's held open, with and without room for it.

Either pack exits with 0 and the place holds just the image, or it exits with 2, none of the image
is there, and an old image is as it was.
"""
import itertools
import os
import pathlib

from helpers import failures, finish, image_of, names_of, pack_holding, sample

saved = pathlib.Path("saved")
old_image = image_of('job : "stop" ;')
image = image_of(sample)
folder = os.open(".", os.O_RDONLY)
os.set_inheritable(folder, True)
os.symlink("saved", "to_saved")


def check_file(name, descriptor, before, flags, offset, room):
    saved.write_bytes(before)
    place = os.open(saved, flags)
    os.lseek(place, offset, os.SEEK_SET)
    code = pack_holding(name, place, descriptor, room)
    os.close(place)
    held = saved.read_bytes()
    if code == 0:
        is_right = held == image and room is None
    elif descriptor == 2 and before == old_image:
        is_right = code == 2 and held == before
    elif name == "saved" and room is None:
        is_right = False  # Refusing everything won't do.
    elif descriptor == 2:
        is_right = code == 2 and b"LPT1" not in held  # A log gets the message.
    else:
        is_right = code == 2 and held == before
    if not is_right:
        failures.append(
            f"-o {name} over {before[:4]}, open as {descriptor} with flags {flags} at {offset}, "
            f"with room for {room}: exit code {code}, and {len(held)} bytes"
        )


for descriptor in [0, 2, 9]:
    for name in ["saved", "to_saved", f"/dev/fd/{folder}/saved"] + names_of(descriptor):
        for case in itertools.product(
            [old_image, b"", b"earlier\n"],
            [os.O_RDONLY, os.O_RDWR, os.O_WRONLY, os.O_WRONLY | os.O_APPEND],
            [0, 4],  # An emptied log's next write isn't at its start.
            [None, 4096],
        ):
            check_file(name, descriptor, *case)

finish()
