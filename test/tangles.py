#!/usr/bin/env python3
"""Has badly tangled grammars refused. Most take under a second, where the limit is ten."""
import os
import pathlib
import random
import re
import subprocess
import sys

program = os.environ["PROGRAM"]
sample = (pathlib.Path(__file__).parent / "../examples/lathe.grammar").read_text()
failures = []


def tangled_sample(seed):
    """The sample, with 150 random rules for its own names."""
    rng = random.Random(seed)
    names = re.findall(r"(?<!\S)[a-z_]+(?!\S)", re.sub(r"(?m)#.*|^%.*|negation", "", sample))
    rules = [
        f"{rng.choice(names)} : {' '.join(rng.choices(names, k=rng.randrange(4))) or '%empty'} ;\n"
        for _ in range(150)
    ]
    return sample + "\n" + "".join(rules)


def shuffles(ending):
    """100 names, which "a" and "b" put in almost any order. Each can also be its `ending`.

    There are few states, but more sets of these names than any search could visit.
    """
    rng = random.Random(1)
    a, b = rng.sample(range(100), 100), rng.sample(range(100), 100)
    return "".join(f'c{i} : "a" c{a[i]} | "b" c{b[i]} | {ending(i)} ;\n' for i in range(100))


def expect_refused(case, grammar, explained, *phrases):
    pathlib.Path("g").write_text(grammar)
    try:
        run = subprocess.run([program, "check", "g"], capture_output=True, text=True, timeout=10)
    except subprocess.TimeoutExpired:
        return failures.append(f"{case}: no answer in 10 s")
    found = (run.returncode, run.stdout, run.stderr.count(" conflict on "))
    if found != (3, "", explained) or not all(phrase in run.stderr for phrase in phrases):
        failures.append(f"{case}: got {found}, ending {run.stderr[-200:]!r}")


for seed, count in [(156, "812"), (15, "852"), (73, "1,039")]:
    last_line = f"g: {count} conflicts, of which the first 20 are explained\n"
    expect_refused(f"seed {seed}", tangled_sample(seed), 20, last_line)

for seed in range(200, 240):
    expect_refused(f"seed {seed}", tangled_sample(seed), 20, "the first 20 are explained")

# Each name has its own token after it, so no input is in doubt between two endings, and every search
# has to finish. The extra rule for c0 puts their conflicts first.
merged = "".join(f's : c{i} "t{i}" ;\n' for i in range(100)) + 'c0 : "k" NAME "n" ;\n'
merged += shuffles(lambda i: f'"k" e{i % 21}') + "".join(f"e{i} : NAME ;\n" for i in range(21))
expect_refused("merged states", merged, 20, "LALR(1) gives them one state", "g: 99 conflicts,")

# Now there's one such input, in a later state and on the last of 100 tokens.
doubt = 's : "one" "more" e0 "t99" | "one" "more" e1 "t99" ;\n'
expect_refused("one doubt", merged + doubt, 20, 'After "one" "more" NAME, with "t99" next')

# The token that's in conflict comes from a rule that began 40 symbols earlier.
far = "s : far NUMBER ; far : " + '"k" ' * 40 + "any ;\n"
far += "".join(f"any : c{i} ;\n" for i in range(100))
far += shuffles(lambda i: "e" if i % 2 else f'"w{i}"') + "c0 : NAME NUMBER ; e : NAME ;\n"
expect_refused("a far token", far, 20, "shift/reduce conflict on NUMBER", "g: 50 conflicts,")

print("\n".join(failures))
sys.exit(1 if failures else 0)
