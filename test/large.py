#!/usr/bin/env python3
"""Runs the built program, $PROGRAM, on a large folder and on awkward drafts.

For the folder, it compares every count and first position with a plain scan, and looks for every
quote in the draft that it's said to come from.
"""
import os
import random
import re
import subprocess
import time
from pathlib import Path

WORDS = """adaptive basin clinical data energy field genome health imaging joint kinetic learning
model network outcome public quality research survey training urban vaccine water youth""".split()
FILLER = WORDS + "the of and to in we will The Our 2027 café “pilot” (Li, 2020)".split()


def write_drafts(folder, count):
    rng = random.Random(1)
    terms = [rng.choices(WORDS, k=rng.randint(2, 5)) for _ in range(300)]

    def sentence():
        words = rng.choice(terms)
        name = "".join(word[0] for word in words).upper()
        long = rng.choice([" ", " ", " of ", "\n"]).join(words)
        use = rng.choice([f"{long} ({name})", f"{name} ({long})", f"{name}s"] + [name] * 7)
        return f"{' '.join(rng.choices(FILLER, k=20))}; {use}." + rng.choice([" ", "\n", "\n\n"])

    folder.mkdir()
    for number in range(count):
        parts = [f"# Part {n}\n" + "".join(sentence() for _ in range(100)) for n in range(5)]
        (folder / f"{number:04}.md").write_text("\n".join(parts), encoding="utf-8")


def run(drafts, *options, **settings):
    start = time.monotonic()
    result = subprocess.run(
        [os.environ["PROGRAM"], drafts, *options],
        capture_output=True, timeout=30, env=os.environ | settings)
    print(f"{drafts}{f' with {options[0]}' if options else ''}: {time.monotonic() - start:.2f} s")
    assert result.returncode in (0, 1) and not result.stderr, result.stderr
    return result.stdout.decode()


def plain_scan(drafts):
    found = {}
    for file, text in drafts.items():
        for number, line in enumerate(text.split("\n"), 1):
            for use in re.finditer(r"\b([A-Z]{2,})s?\b", line):
                count, first = found.get(use[1], (0, f"{file}:{number}:{use.start() + 1}"))
                found[use[1]] = (count + 1, first)
    return found


def check_large_folder():
    folder = Path("drafts")
    write_drafts(folder, 200)
    drafts = {path.name: path.read_text(encoding="utf-8") for path in sorted(folder.iterdir())}
    check_glossary(run("drafts"), drafts)

    # Every acronym is also in a checked section, and its skipped uses still count.
    report = run("drafts", "--skip", "part 4", "--skip", "0000.md")
    check_glossary(report, drafts)
    skipped = re.findall(r"^SECTION (\S+):\d+ Part (\d)\n  skipped\n\n", report, re.MULTILINE)
    assert skipped == [(file, n) for file in drafts for n in "01234" if n == "4" or file == "0000.md"]
    assert "in 1000 sections (204 skipped)" in report

    pairs = [(a, b, (a[0] + b[0]).upper()) for a in WORDS for b in WORDS]
    Path("terms").write_text("".join(f"{name} = {a} {b} | {b} {a} test\n" for a, b, name in pairs))
    report = run("drafts", "--terms", "terms", STET_CORES="1")
    check_glossary(report, drafts)
    assert run("drafts", "--terms", "terms", STET_CORES="4") == report


def check_glossary(report, drafts):
    glossary = report.split("\nSECTION ")[0]
    entries = re.findall(r"^  (\w+): (\d+) uses?, first at ([\w.:]+)", glossary, re.MULTILINE)
    assert {name: (int(count), first) for name, count, first in entries} == plain_scan(drafts)

    quotes = re.findall(r'"([^"]+)" at ([\w.]+):(\d+)', glossary)
    assert len(quotes) >= len(entries) and "never defined" not in glossary
    for quote, file, line in quotes:
        nearby = drafts[file].split("\n")[max(int(line) - 5, 0):int(line) + 4]
        assert quote in "\n".join(nearby), (quote, file, line)


def check_many_drafts():
    """Cores race for batches of several drafts, and the report has to be the same as one core's."""
    rng = random.Random(2)
    names = [f"many/{folder:03}/{draft}.md" for folder in range(300) for draft in range(10)]
    drafts = {}
    for name in names:
        terms = [rng.choices(WORDS, k=2) for _ in range(5)]
        uses = [f"{a} {b} ({(a[0] + b[0]).upper()})" if rng.random() < 0.5 else (a[0] + b[0]).upper()
                for a, b in terms]
        drafts[name.removeprefix("many/")] = text = "We use " + "; then ".join(uses) + ".\n"
        Path(name).parent.mkdir(parents=True, exist_ok=True)
        Path(name).write_text(text, encoding="utf-8")

    report = run("many", STET_CORES="1")
    assert re.findall(r"^SECTION (\S+):1$", report, re.MULTILINE) == list(drafts)
    entries = re.findall(r"^  (\w+): (\d+) uses?, first at ([\w.:/]+)", report, re.MULTILINE)
    assert {name: (int(count), first) for name, count, first in entries} == plain_scan(drafts)
    for cores in "2", "4", "7":
        assert run("many", STET_CORES=cores) == report, cores

    paths = list(drafts)[::3]
    options = [word for path in paths for word in ("--skip", path)]
    report = run("many", *options, STET_CORES="1")
    assert re.findall(r"^SECTION (\S+):1\n  skipped$", report, re.MULTILINE) == paths
    assert run("many", *options, STET_CORES="4") == report


def check_awkward_drafts():
    """Each of these would take minutes if some search started again from the top of the draft."""
    n = 200_000
    cases = {
        "parentheses": ("()" * 20 * n, "0 acronyms"),
        "capitals": ("A" * 40 * n, "0 acronyms"),
        "one-line": ("é " + " ".join(f"AB{k}" for k in range(n)), f"{n} acronyms"),
        "compound": ("a " * 2 * n + "(" + "-".join(["AA"] * n) + ")", "1 acronym"),
        "long-word": ("b" * 5 * n + " (AB" + "-x" * n + ")", "1 acronym"),
        "meanings": ("".join(f"alpha{k} betas (AB). " for k in range(n)), f"{n} conflicting mean"),
        "sections": ("# An AB\n" * n, f"in {n} sections"),
        "underlined": ("An alpha beta (AB)\r\n===\r\n" * n, f"in {n} sections: 0 undefined"),
        "comments": ("<!-- amino base (AB) --> alpha beta (AB). " * n, "1 used early, 0 conflicting"),
        "headings": ("## An AB\n(alpha beta)\n" * n, "never defined"),
        "lead-ins": ("alpha beta (" + "or, " * 5 * n + "AB)", '"alpha beta"'),
        "percentages": ("alpha beta (" + "95% " * 5 * n + "AB)", "never defined"),
        "versions": ("alpha beta-II " * n + "(" + "-".join(["AB-II"] * n) + ")", ": 0 undefined"),
        "open-comments": ("<!-- alpha beta (AB) " * n, "never defined"),
    }
    for name, (text, expected) in cases.items():
        Path(f"{name}.md").write_text(text, encoding="utf-8")
        assert expected in run(f"{name}.md"), name


def check_awkward_terms():
    """The same, for long lists, long wordings and the forms that only listed words have."""
    n = 200_000
    salt = "AB = table salt | sea table salt"
    long = " ".join(f"w{k}" for k in range(n))
    cases = {
        "many-acronyms": ("".join(f"AB{k} = salt {k}\n" for k in range(n)),
                          "".join(f"salt {k}, or AB{k}. " for k in range(n)), ": 0 undefined"),
        "many-lines": ("".join(f"AB = kind{k} salts\n" for k in range(n)),
                       "".join(f"AB = kind{k} salt; " for k in range(n)), f"{n} conflicting mean"),
        "many-wordings": ("AB = " + " | ".join(f"salt{k}" for k in range(n)),
                          "".join(f"salt{k} [AB] " for k in range(n)), "0 conflicting, 0 off-list"),
        "long-wording": (f"AB = {long}", f"{long} (AB)" + " x (AB) AB, x, or AB" * n, ": 0 undef"),
        "brackets": (salt, "An AB " + "[]" * 20 * n, "never defined"),
        "listed-compound": (salt, "sea table salt " * n + "(see " + "-".join(["AB"] * n) + ")",
                            "never defined"),
        "ordinary-parts": (salt, "table salt" + " x" * n + " (AB" + "-x" * n + ")", '"table salt"'),
        "off-list": (salt, "# An alpha beta (AB)\n" * n, f"{n} off-list"),
        "longer-runs": ("AA = amana", "all " + "amana " * n + f"({'/'.join(['AA'] * n)}) "
                        + "all amana (AA) " * n, "0 conflicting, 0 off-list"),
        "listed-versions": ("AB-II = table salt", "AB-II = table salt; " * n, ": 0 undefined"),
        "one-long-word": (salt, "b" * 5 * n + " (AB" + "-x" * n + ")", "1 acronym"),
    }
    for name, (terms, text, expected) in cases.items():
        Path("terms").write_text(terms, encoding="utf-8")
        Path(f"{name}.md").write_text(text, encoding="utf-8")
        assert expected in run(f"{name}.md", "--terms", "terms"), name


def check_awkward_skips():
    """The same, for many names, many titles and a long title."""
    n = 200_000
    options = [word for k in range(10_000) for word in ("--skip", f"é ab{k}")] + ["--skip", ""]
    cases = {
        "titles": ("".join(f"# É AB{k}\n" for k in range(n)), f"in {n} sections (10000 skipped)"),
        "long-title": ("# E" + "\u0301\u0323" * 5 * n, "in 1 section (0 skipped)"),
    }
    for name, (text, expected) in cases.items():
        Path(f"{name}.md").write_text(text, encoding="utf-8")
        assert expected in run(f"{name}.md", *options), name


check_large_folder()
check_many_drafts()
check_awkward_drafts()
check_awkward_terms()
check_awkward_skips()
