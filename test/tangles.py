#!/usr/bin/env python3
"""Has badly tangled grammars refused. Each takes under a second, so the limit has room to spare."""
import os
import pathlib
import random
import re
import subprocess
import sys

program = os.environ["PROGRAM"]
sample = (pathlib.Path(__file__).parent / "../examples/lathe.grammar").read_text()
failures = []


def tangled_sample(seed):
    """The sample, with 150 random rules for its own names."""
    rng = random.Random(seed)
    names = re.findall(r"(?<!\S)[a-z_]+(?!\S)", re.sub(r"(?m)#.*|^%.*|negation", "", sample))
    rules = [
        f"{rng.choice(names)} : {' '.join(rng.choices(names, k=rng.randrange(4))) or '%empty'} ;\n"
        for _ in range(150)
    ]
    return sample + "\n" + "".join(rules)


def expect_refused(case, grammar, explained, *phrases):
    pathlib.Path("g").write_text(grammar)
    try:
        run = subprocess.run([program, "check", "g"], capture_output=True, text=True, timeout=10)
    except subprocess.TimeoutExpired:
        return failures.append(f"{case}: no answer in 10 s")
    found = (run.returncode, run.stdout, run.stderr.count(" conflict on "))
    if found != (3, "", explained) or not all(phrase in run.stderr for phrase in phrases):
        failures.append(f"{case}: got {found}, ending {run.stderr[-200:]!r}")


for seed, count in [(156, "812"), (15, "852"), (73, "1,039")]:
    last_line = f"g: {count} conflicts, of which the first 20 are explained\n"
    expect_refused(f"seed {seed}", tangled_sample(seed), 20, last_line)

print("\n".join(failures))
sys.exit(1 if failures else 0)
