#!/usr/bin/env python3
"""Has badly tangled grammars refused. All but the costliest take about a second or less."""
import pathlib
import random
import re
import subprocess

from helpers import failures, finish, program, sample


def tangled_sample(seed):
    """The sample, with 150 random rules for its own names."""
    rng = random.Random(seed)
    names = re.findall(r"(?<!\S)[a-z_]+(?!\S)", re.sub(r"(?m)#.*|^%.*|negation", "", sample))
    rules = [
        f"{rng.choice(names)} : {' '.join(rng.choices(names, k=rng.randrange(4))) or '%empty'} ;\n"
        for _ in range(150)
    ]
    return sample + "\n" + "".join(rules)


def shuffles(ending):
    """100 names, which "a" and "b" put in almost any order. Each can also be its `ending`.

    There are few states, but more sets of these names than any search could visit.
    """
    rng = random.Random(1)
    a, b = rng.sample(range(100), 100), rng.sample(range(100), 100)
    return "".join(f'c{i} : "a" c{a[i]} | "b" c{b[i]} | {ending(i)} ;\n' for i in range(100))


def cycle(name, size):
    """It counts each "a", which multiplies the number of states by `size`."""
    rules = [f'{name}{i} : "a" {name}{(i + 1) % size} | "b" {name}{i} ;\n' for i in range(size)]
    return f's : {name}0 ; {name}0 : "{name}" ;\n' + "".join(rules)


def expect_refused(case, grammar, *phrases, is_decided=True):
    pathlib.Path("g").write_text(grammar)
    limit = 10 if is_decided else 30
    try:
        run = subprocess.run([program, "check", "g"], capture_output=True, text=True, timeout=limit)
    except subprocess.TimeoutExpired:
        return failures.append(f"{case}: no answer in {limit} s")
    found = (run.returncode, run.stdout, run.stderr.count(" conflict on "))
    found += ("It would take too long" not in run.stderr,)
    if found != (3, "", 20, is_decided) or not all(phrase in run.stderr for phrase in phrases):
        failures.append(f"{case}: got {found}, ending {run.stderr[-200:]!r}")


for seed, count in [(156, "812"), (15, "852"), (73, "1,039")]:
    last_line = f"g: {count} conflicts, of which the first 20 are explained\n"
    expect_refused(f"seed {seed}", tangled_sample(seed), last_line)

for seed in range(200, 240):
    expect_refused(f"seed {seed}", tangled_sample(seed), "the first 20 are explained")

# Each name has its own token after it, so no input is in doubt between two endings, and every
# search has to finish. The extra rule for c0 puts their conflicts first.
merged = "".join(f's : c{i} "t{i}" ;\n' for i in range(100)) + 'c0 : "k" NAME "n" ;\n'
merged += shuffles(lambda i: f'"k" e{i % 21}') + "".join(f"e{i} : NAME ;\n" for i in range(21))
expect_refused("merged states", merged, "LALR(1) gives them one state", "g: 99 conflicts,")

# Now there's one such input, in a later state and on the last of 100 tokens.
doubt = 's : "one" "more" e0 "t99" | "one" "more" e1 "t99" ;\n'
expect_refused("one doubt", merged + doubt, 'After "one" "more" NAME, with "t99" next')

# With 437 times as many states, even the pairs of names would take a minute to search.
costly = merged + cycle("p", 19) + cycle("q", 23)
expect_refused("too costly", costly, "g: 99 conflicts,", is_decided=False)

# The token that's in conflict comes from a rule that began 40 symbols earlier.
far = "s : far NUMBER ; far : " + '"k" ' * 40 + "any ;\n"
far += "".join(f"any : c{i} ;\n" for i in range(100))
far += shuffles(lambda i: "e" if i % 2 else f'"w{i}"') + "c0 : NAME NUMBER ; e : NAME ;\n"
expect_refused("a far token", far, "shift/reduce conflict on NUMBER", "g: 50 conflicts,")

finish()
