#!/usr/bin/env python3
"""Checks that whatever a finished sheet puts in quotation marks was really typed, or really heard."""
import random
import re

import cases
from paper import SVG, heard, sheet, texts

# What's typed, and how a callout quotes it.
QUOTED = {word: word for word in [
    "He'll", "I’ll", "don't", "SHE'D", "you'd've", "We‘re", "o'clock", "It's", "its", "Tim", "i",
    "Zoë", "Chloe\u0308", "Straße", "Hawaiʻi", "Мороз", "नमस्ते", "No", "won´t", "Who`s",
    "7", "21ST", "80's", "1,000", "٤٠", "Siobhan's", "PC",
]} | {"Shouldn't've": "Shouldn't…"}
AROUND = ["{}", "{},", "'{}'", "‘{}!’", "({})", '"{}?"', "{}…", "`{}´"]
WORD_LIST = cases.with_words("quotes", {"Siobhan": "shivawn", "PC": "pee see", "one": "wan"})


def quotes(element):
    return set(re.findall("“(.*?)”", " ".join(texts(element))))


def check_sheet(command, *word_lists):
    sentences = [" ".join(dice.choice(AROUND).format(word) for word in words) for words in word_lists]
    drawing = sheet(command, *sentences, *WORD_LIST)
    typed = {word for words in word_lists for word in words}
    muffled = {word: " ".join(heard(word, *WORD_LIST)) for word in typed}

    # A callout has to quote a word that has its sound.
    sounds = set()
    for callout in drawing.iterfind(f".//{SVG}g[@class='callout']"):
        sound = callout.find("*[@class='bold']").text
        (quote,) = quotes(callout)
        assert quote in {QUOTED[word] for word in typed if sound in muffled[word].lower()}, \
            f"the callout for {sound} quotes “{quote}”, but the sheet is of {sentences}"
        sounds.add(sound)
    assert sounds or command == "rescue"

    as_meant = set(sentences) | typed | {QUOTED[word] for word in typed}
    as_heard = sounds | set(muffled.values()) | {piece for text in muffled.values() for piece in text.split()}
    as_heard |= {" ".join(muffled[word] for word in words) for words in word_lists}
    if command == "rescue":
        as_heard = {" ".join(muffled[word] for word in word_lists[0])}  # Only its heading is as heard.
        assert quotes(drawing) >= {QUOTED[word] for word in typed}, f"a word of {sentences} is missing"
    strays = quotes(drawing) - as_meant - as_heard
    assert not strays, f"{command} quotes {strays}, but the sheet is of {sentences}"


dice = random.Random(1)
everything = list(QUOTED)
dice.shuffle(everything)
for at in range(0, len(everything), 4):
    some = everything[at:at + 4]
    check_sheet("draw", some)
    check_sheet("rescue", some)
    check_sheet("compare", some[:len(some) // 2], some[len(some) // 2:])
check_sheet("draw", ["It's", "its"])
