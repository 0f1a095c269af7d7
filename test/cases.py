"""Draws sentences, seeds and rules for the scripts to try, and saves the files that they need.

The gate always tries the same ones. For others, or more, set DICE or ROUNDS, as in
`DICE=7 ROUNDS=200 PROGRAM=./frost test/drawings.py`.
"""
import collections
import os
import random
import re
import string

SOUNDS = "ee ay i oh oo ah or er ow ih eh a o h uh g ng m y w".split()
EVERY_SOUND = "See, they buy no new far corner cow; it gets that hot, young ugly mum, wow"
EVERY_SOUND_WORDS = re.findall(r"\w+", EVERY_SOUND)
WORDS = EVERY_SOUND_WORDS + """He'll be sorry I did for science shh mmm aaaah ugh Zoë don't 42
    Мороз नमस्ते <b> & … 🥶""".split()
LENGTHS = [3, 8, 400, 30, 1, 2, 5]  # in words

# `options` are the command line's, and `is_standard` says that they leave the rules alone.
Case = collections.namedtuple("Case", "sentence other options is_standard")


def saved(path, lines):
    """Saves a rules file or a word list, from the left and right of each line. Returns its path."""
    with open(path, "w") as file:
        file.writelines(f"{left} = {right}\n" for left, right in lines.items())
    return path


def with_rules(name, rules):
    """The options that give the program these steps for each sound."""
    return ["--rules", saved(f"{name}.rules", rules)]


def with_words(name, respellings):
    """The options that give the program this respelling for each word."""
    return ["--words", saved(f"{name}.words", respellings)]


def sentence(dice, length):
    def word():
        gibberish = "".join(dice.choices(string.ascii_lowercase, k=dice.randint(1, 12)))
        return dice.choice([gibberish, dice.choice(WORDS)])

    return " ".join(word() for _ in range(length))


def branch(dice, depth=0, has_grown=False):
    """A valid run of steps, which may well double back, swell, or aim at its own kind."""
    steps = []
    for _ in range(dice.randint(2, 6)):
        angle = dice.choice([0, 1, 12, 60, 90, 180, 360, dice.randint(0, 360)])
        choices = ["F", "F", f"{dice.choice('+-~')}{angle}", "flip",
                   f"{dice.choice([1, 40, 70, 100, 400, dice.randint(1, 150)])}%"]
        choices += ["self", "next"] * has_grown + ["["] * 2 * (depth < 2)
        step = dice.choice(choices)
        has_grown |= step == "F"
        steps.append(f"[+{angle} {branch(dice, depth + 1, has_grown)}]" if step == "[" else step)
    return " ".join(steps)


def rule(dice):
    """A branch that's within the limit of 100 steps."""
    while True:
        steps = branch(dice)
        if len(steps.split()) + steps.count("[") + steps.count("]") <= 100:
            return steps


def drawn(dice_seed, rounds):
    """Yields cases, every second one with rules of its own. Each is printed, in case it fails."""
    dice = random.Random(os.environ.get("DICE", dice_seed))
    for number in range(int(os.environ.get("ROUNDS", rounds))):
        seed = dice.choice([0, 2**64 - 1, dice.getrandbits(8), dice.getrandbits(64)])
        options, rules = ["--seed", str(seed)], {}
        if number % 2:
            rules = {sound: rule(dice) for sound in SOUNDS if dice.random() < 0.9}
            options += with_rules("drawn", rules)
        case = Case(sentence(dice, LENGTHS[number % len(LENGTHS)]), sentence(dice, dice.choice(LENGTHS)),
                    options, is_standard=not rules)
        print(f"round {number}: {case.sentence[:60]!r}, {case.other[:60]!r}, {' '.join(options)}")
        yield case
