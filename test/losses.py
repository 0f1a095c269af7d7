#!/usr/bin/env python3
"""Counts the melted frost on rescue sheets, and checks the figures that are printed about it.

A sheet shows each twig's sound, but not its word. So no two words of a sentence here share a sound.
"""
import os
import random

import cases
from paper import (box_of, check_metres, corners, groups, heard, panel, sheet, sounds_in, stated,
                   twigs, views)

# A few of the long ones fill the section, and leave the rest of the sentence under an ellipsis.
# Each number comes out as two words.
WORDS = ["ee", "ate", "I", "oh", "ooze", "ah", "or", "err", "ow", "it", "end", "at", "on", "shh", "mm",
         "see", "young", "wow", "42", "85", "mum" * 9, "gig" * 9, "haha" * 9, "wore" * 9, "yeng" * 9]
MUFFLED = {word: " ".join(heard(word)) for word in WORDS}


def sentence_of(dice):
    words, used = [], set()
    for word in dice.sample(WORDS, dice.randint(1, len(WORDS))):
        if used.isdisjoint(sounds_in(MUFFLED[word])):
            words.append(word)
            used.update(sounds_in(MUFFLED[word]))
    return words


def is_cut_from(lettered, word):
    return lettered == word or lettered.endswith("…") and word.startswith(lettered[:-1])


def check_losses(words, options):
    """Returns whether the heaviest loss is a word that the section had no room for."""
    print(*words)
    drawing = sheet("rescue", " ".join(words), *options)
    view = views(drawing, "standing")[0]
    standing, melted = twigs(groups(view, "standing")[0]), twigs(groups(view, "melted")[0])
    gone, left = stated(drawing, "METHOD OF RESCUE", r"melts (\S+) m of frost, and leaves (\S+) m")
    check_metres(gone, melted)
    check_metres(left, standing)

    def loss(some):
        own = {sound for muffled in some for sound in sounds_in(muffled)}
        return [sum(sound in own for _, _, sound in found) for found in (melted, melted + standing)]

    section = panel(drawing, "SECTION THROUGH THE SENTENCE")
    names, percents = groups(section, "bold")[1:], groups(section, "plain")
    banks = corners(groups(section, "water")[0])
    spoken = [muffled for word in words for muffled in MUFFLED[word].split()]
    assert len(names) == len(percents) and (len(names) == len(spoken) or names[-1].text == "…")
    for at, (name, percent) in enumerate(zip(names, percents)):
        assert is_cut_from(name.text, spoken[at]) and name.get("x") == percent.get("x")
        lost, grown = loss(spoken[at:] if name.text == "…" else [spoken[at]])
        share = lost / max(grown, 1)
        assert abs(int(percent.text[:-1]) - 100 * share) < 0.501, f"{name.text}: {percent.text}"

        # The channel through a word widens by the same share of its letters' height, about 0.8 em.
        across = [y for x, y in banks if abs(x - float(name.get("x"))) < 0.11]
        assert abs(max(across) - min(across) - 3 - share * 0.8 * float(name.get("font-size"))) < 0.3

    # Each typed word is centred under as many of its muffled words as are shown.
    shown = [name for name in names if name.text != "…"]
    quotes = groups(section, "quiet")[1:]
    for word in words:
        count = len(MUFFLED[word].split())
        own, shown = shown[:count], shown[count:]
        if own:
            quote = quotes.pop(0)
            assert quote.text[0] + quote.text[-1] == "“”" and is_cut_from(quote.text[1:-1], word)
            middle = (box_of(own[0])[0] + box_of(own[-1])[2]) / 2
            assert abs(float(quote.get("x")) - middle) < 0.2, f"{quote.text} isn't under its sounds"
    assert not quotes, "the section has a word too many"

    worst = stated(drawing, "METHOD OF RESCUE", r"heaviest loss is “(.*?)”, at (\S+) of its (\S+) tw")
    assert bool(worst) == bool(melted), "the heaviest loss is missing, or made up"
    if not worst:
        return False
    (word,) = [word for word in words if is_cut_from(worst[0], word)]
    lost, grown = loss([MUFFLED[word]])
    assert worst[1:] == (f"{lost:,}", f"{grown:,}")
    assert lost == max(loss([MUFFLED[other]])[0] for other in words), f"{word} didn't lose most"
    return names[-1].text == "…" and spoken.index(MUFFLED[word].split()[0]) >= len(names) - 1


dice = random.Random(os.environ.get("DICE", 3))
for case in cases.drawn(dice_seed=3, rounds=12):
    check_losses(sentence_of(dice), case.options)

check_losses(["oh", "42", "mm"], [])

# Only the last word grows anything.
late = cases.with_rules("late", {sound: "" for sound in cases.SOUNDS if sound != "ee"})
assert check_losses(["mum" * 9, "gig" * 9, "haha" * 9, "wore" * 9, "ee"], late)
