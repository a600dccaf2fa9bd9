#!/usr/bin/env python3
"""Packs to a terminal by every kind of name. Unless it's raw, it changes bytes such as line breaks.

Either pack exits with 0 and the terminal got just the image, or it exits with 2 and it got none.
"""
import os
import subprocess
import tty

from helpers import failures, finish, image_of, names_of, pack_holding, sample

image = image_of(sample)


def check_terminal(name, descriptor, is_raw):
    reader, place = os.openpty()
    if is_raw:
        tty.setraw(place)
    outputs = {"stdout": subprocess.PIPE, "stderr": subprocess.DEVNULL}
    with subprocess.Popen(["cat"], stdin=reader, **outputs) as cat:
        code = pack_holding(name.format(path=os.ttyname(place)), place, descriptor)
        os.close(place)
        held = cat.stdout.read()
    os.close(reader)
    if not (held == image if code == 0 else code == 2 and image[:8] not in held):
        failures.append(f"-o {name}, a terminal: exit code {code}, and {len(held)} bytes")


for descriptor in [0, 2, 9]:
    for name in ["{path}"] + names_of(descriptor):
        for is_raw in [False, True]:
            check_terminal(name, descriptor, is_raw)

finish()
