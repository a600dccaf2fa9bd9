"""Writes the load that README.md's times are for: python3 bench/make_load.py FOLDER [LINES]"""
import pathlib
import random
import re
import sys

examples = pathlib.Path(__file__).parent.parent / "examples"
rng = random.Random(1)
names = ["infeed_by", "size", "offset_x", "wear", "pass_count", "bar_end", "r1", "r2", "clear_z"]
notes = ["roughing pass", "finishing pass", "blend into the shoulder", "clear the chuck, then index"]


def length(low=0, high=250):
    return f"{rng.uniform(low, high):.3f}"


def point():
    kind = rng.random()
    if kind < 0.85:
        return f"x {length()} z {length(-400, 20)}"
    if kind < 0.9:
        return f"x {length()} z {length(-400, 20)} c {length(0, 360)}"
    return rng.choice([f"x {length()}", f"z {length(-400, 20)}", f"z by {length(-5, 5)}"])


def feed():
    return f"feed {length(0.02, 0.6)}" + rng.choice(["", "", " per rev"])


def formula():
    name = rng.choice(names)
    return rng.choice([
        length(),
        f"{name} + {length(0, 5)}",
        f"({name} - {length(0, 5)}) * {length(0, 2)}",
        f"max({name}, {length()}) / 2",
        f"$x - {name}",
    ])


def motion():
    kind = rng.random()
    if kind < 0.55:
        return f"cut {point()}" + (f" {feed()}" if rng.random() < 0.4 else "")
    if kind < 0.77:
        return f"rapid {point()}"
    shape = f"radius {length(0.2, 40)}" if rng.random() < 0.7 else f"centre {point()}"
    return f"arc {rng.choice(['cw', 'ccw'])} {point()} {shape}"


def cycle():
    return rng.choice([
        f"face to z {length(-2, 2)} step {length(0, 2)} {feed()}",
        f"turn from {point()} to {point()} step {length(0, 3)} leave {point()}",
        f"drill depth {length(1, 80)} peck {length(1, 6)} retract {feed()}",
        f"groove outside at {point()} width {length(1, 6)} depth {length(1, 9)} peck 0.5",
        f"thread outside metric pitch 1.75 from {point()} to {point()} passes 8 infeed flank",
    ])


def statement():
    kind = rng.random()
    if kind < 0.82:
        return [motion() + (f"  # {rng.choice(notes)}" if rng.random() < 0.02 else "")]
    if kind < 0.86:
        return [feed()]
    if kind < 0.90:
        return [f"# {rng.choice(notes)} {rng.randrange(10000)}"]
    if kind < 0.94:
        return [f"{rng.choice(['let ', ''])}{rng.choice(names)} = {formula()}"]
    if kind < 0.96:
        return [f"call change({rng.randrange(1, 13)}, {formula()})"]
    if kind < 0.98:
        return [cycle()]
    test = f"if {rng.choice(names)} {rng.choice(['<', '>', '>=', '=='])} {length()}"
    body = [f"  {motion()}" for _ in range(rng.randint(1, 3))]
    return [test] + body + (["else", f"  {motion()}"] if rng.random() < 0.3 else []) + ["end if"]


def write_jobs(folder, line_count):
    lines = []
    while len(lines) < line_count:
        lines += statement()
    head = (examples / "spindle.job").read_text().split("begin\n")[0] + "begin\n"
    body = head + "".join(f"  {line}\n" for line in lines)
    (folder / "good.job").write_text(body + "  home\nend job\n")
    (folder / "bad.job").write_text(body + "  coolant on\n  home\nend job\n")


def family(count, own_share):
    """Dialects of the sample, in each of which this share of the keywords is spelled its own way."""
    sample = re.sub(r"#.*", "", (examples / "lathe.grammar").read_text())
    precedences = "".join(re.findall(r"^%.*\n", sample, re.M))
    rules = re.sub(r"^%.*\n", "", sample, flags=re.M)
    keywords = sorted(set(re.findall(r'"[a-z]+"', rules)) - set(precedences.split()))
    text = precedences + "family : " + " | ".join(f'"dialect{n}" file_{n}' for n in range(count)) + " ;\n"
    for n in range(count):
        own = {word for word in keywords if rng.random() < own_share}

        def rename(match):
            word = match.group()
            if word in own:
                return f'{word[:-1]}_{n}"'
            return f"{word}_{n}" if word[0].islower() and word != "negation" else word

        text += re.sub(r'"[^"]*"|%\w+|\w+', rename, rules)
    return text


folder = pathlib.Path(sys.argv[1])
folder.mkdir(parents=True, exist_ok=True)
for count in [5, 25]:
    for name, own_share in [("shared", 0), ("mixed", 0.15), ("own", 1)]:
        (folder / f"{name}{count}.grammar").write_text(family(count, own_share))
write_jobs(folder, int(sys.argv[2]) if len(sys.argv) > 2 else 12_500_000)
