"""Writes a research office's folder of drafts, to time the checker on.

    python3 bench/make_load.py FOLDER [COUNT]
    tmp/main FOLDER/drafts --familiar FOLDER/familiar.txt > FOLDER/report.txt

Add `--terms FOLDER/terms.txt` for a list with the first meaning of every acronym.

Each draft has two sections and about 17 KB. The default of 100,000 drafts takes 1.7 GB.
"""
import itertools
import multiprocessing
import random
import sys
from pathlib import Path

COMMON = """the of and to in a we will for that is with this on are by as be our from these an
which at data have project study has their can it research results each new between both through
also more been how two such than use into program support first year work students analysis
approach methods across model develop during provide including community training evidence
whether proposed previous effects measure outcomes participants understanding""".split()
SYLLABLES = """ba be cal cen co de di en fac fi gen gra hy im in jo ki la li ma mo na neu ob or pa
pro qua re ri sen so ta ther ul un va vi wa xe yo zo""".split()
ENDINGS = "al ic ing ment ity er ive ure ence tion".split()
AUTHORS = "Smith Li García Okafor Müller Patel McDonald Nguyen Kim Brown Rossi Cohen".split()

rng = random.Random(1)
RARE = ["".join(rng.choices(SYLLABLES, k=rng.randint(1, 3))) + rng.choice(ENDINGS)
        for _ in range(6000)]
WORDS = COMMON + RARE
WEIGHTS = list(itertools.accumulate(1 / (rank + 2) for rank in range(len(WORDS))))


def long_form(name):
    words = [rng.choice([word for word in RARE if word[0] == letter]) for letter in name.lower()]
    if rng.random() < 0.4:
        words = [word.capitalize() for word in words]
    if rng.random() < 0.25:
        words.insert(rng.randrange(1, len(words)), rng.choice(["of", "and", "for", "of the"]))
    return " ".join(words)


MEANINGS = {}
while len(MEANINGS) < 3000:
    size = rng.choice([2, 3, 3, 3, 3, 4, 4, 5, 6])
    name = "".join(word[0] for word in rng.choices(RARE, k=size)).upper()
    if rng.random() < 0.05 and size > 2:
        name = name[0].lower() + name[1:]
    MEANINGS[name] = [long_form(name) for _ in range(rng.choice([1] * 18 + [2, 3]))]
NAMES = list(MEANINGS)


def sentence(rng, use):
    words = rng.choices(WORDS, cum_weights=WEIGHTS, k=rng.randint(9, 25))
    words[0] = words[0].capitalize()
    at = rng.randrange(1, len(words))
    roll = rng.random()
    if roll < 0.08:
        words[at] = f"“{words[at]}”"
    elif roll < 0.16:
        words[at] += "’s"
    elif roll < 0.6:
        words[at - 1] += ","
    if use:
        words.insert(rng.randrange(1, len(words)), use)
    if rng.random() < 0.15:
        words.append(f"({rng.choice(AUTHORS)}{rng.choice(['', ' et al.'])}, {rng.randint(1990, 2026)})")
    return " ".join(words) + "."


def section(rng, title):
    names = rng.sample(NAMES, 20)
    uses = names + rng.choices(names, k=22) + [None] * 24
    rng.shuffle(uses)
    pending = set(names[:13 + (rng.random() < 0.33)])
    parts = [f"# {title}\n\n"]
    for use in uses:
        if use in pending and (uses.count(use) == 1 or rng.random() < 0.95):
            pending.remove(use)
            long = rng.choice(MEANINGS[use])
            use = f"{long} ({use})" if rng.random() < 0.85 else f"{use} ({long})"
        elif use and rng.random() < 0.1:
            use += rng.choice(["s", "’s", "-based"])
        parts += [sentence(rng, use), "\n\n" if rng.random() < 0.18 else " "]
    return "".join(parts[:-1]) + "\n\n"


def write_subfolder(job):
    top, number = job
    rng = random.Random(number)
    folder = top / "drafts" / f"proposal-{number:05}"
    folder.mkdir(parents=True)
    for draft in range(10):
        text = section(rng, "Project Summary") + section(rng, "Research Plan")
        (folder / f"draft-{draft}.md").write_text(text, encoding="utf-8")


if __name__ == "__main__":
    top = Path(sys.argv[1])
    count = int(sys.argv[2]) if len(sys.argv) > 2 else 100_000
    with multiprocessing.Pool() as pool:
        pool.map(write_subfolder, [(top, number) for number in range(count // 10)])
    (top / "familiar.txt").write_text("\n".join(NAMES[:100]) + "\n", encoding="utf-8")
    terms = "".join(f"{name} = {meanings[0]}\n" for name, meanings in MEANINGS.items())
    (top / "terms.txt").write_text(terms, encoding="utf-8")
