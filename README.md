# Frost From Muffled Speech

Type what you'd say with your tongue stuck to a gatepost, and this command draws a blueprint of the frost that your breath would grow. It works out how the sentence sounds without a working tongue, and each sound that survives becomes a branching rule. Long vowels stretch into ferns, short ones make spurs, huffs feather the edges, grunts fork, glides curl and a hum winds into hexagons. The program makes SVG drawings and plain text, and no sound.

## Getting started
Build the program, and draw your first sheet:

    stet build -o frost
    ./frost draw "I did it for science" -o sheet1.svg

Open sheet1.svg in a browser. To see how the sentence came out, run `./frost say "I did it for science"`, which prints:

    I ih ih hor hiyeh
      breath 1: I ih ih
      breath 2: hor
      breath 3: hiyeh

These commands draw the other two sheets, and then a lone whimper from another seed:

    ./frost rescue "I did it for science" -o sheet2.svg
    ./frost compare "I regret nothing" "Fetch a kettle" -o annex.svg
    ./frost draw "mm" --seed 7 -o whimper.svg

## The three sheets
Each sheet is a white-on-blue engineering drawing, headed by the remark as it was heard and as it was meant. The sheets count frost in *twigs*. A twig is one straight piece of a branch.

**Sheet 1, from `draw`, shows the frost as it was found.**
- The main view is the frosted gate. A dashed arc shows how far a breath carried.
- A *callout* is a balloon that points at a branch, names the sound that grew it and quotes the word that made that sound.
- Three round *details* magnify the frost, and a fourth gives the tongue's dimensions.
- The *legend* lists the rule of each sound that was spoken, and of no other. Beside each rule is a *specimen*, which is one branch that it grew.
- The *inspector* is the official who has been called to the gate. The inspector's notes in the margin count the words, sounds and twigs, and pass comment.

**Sheet 2, from `rescue`, shows lukewarm water freeing the tongue.**
- The water runs from a jug in a *channel*, and melts the frost in its way. Details show two places before and after.
- The *section*, along the bottom, writes out the muffled sentence. Under each word is the percentage of its twigs that melted, and under that is the word that you typed.
- If a word came out as several, as “125” does, a bracket takes in their percentages. It's open on the right if there's only room for some of them.
- The notes give the method of rescue, and name the *heaviest loss*, which is the typed word that lost the most twigs.

**The annex, from `compare`, puts two remarks side by side.** Each has its own gate, callouts and details. The findings say whether the two muffle alike and which sounds they share, and a tally shows how many twigs each sound grew.

## Options
`draw`, `rescue` and `compare` take all four options, and `say` takes only `--words`.

| Option | What it does |
|-|-|
| `-o FILE`, `--out FILE` | It saves the sheet. Without it, the SVG is printed. |
| `--seed N` | It grows other frost from the same sounds. The seed is 1 unless you give one. |
| `--rules FILE` | It uses your own branching rules. |
| `--words FILE` | It uses your own pronunciations. |

Give sheets 1 and 2 the same options, apart from `-o`, so that they show the same frost. An option that's given twice is refused, under either of its names and even with the same value. The exit code is 2 for a wrong command line, rules file or word list, and 1 if the drawing can't be saved.

## Rewriting the rules
`./frost rules` prints the standard rules and explains their notation. A file of your own needs only the sounds that you change:

    echo 'ih = F F [+90 50% self] [-90 50% next] 70% self' > square.rules
    ./frost draw "I did it for science" --rules square.rules -o square.svg

The file is UTF-8 text. A line ends at LF, CR LF or a bare CR, in any mixture, and `#` starts a comment that runs to its end.

A rule may have 100 steps at most. Every F, turn, resizing, flip, self and next is one step, and so is each `[` and each `]`. A file with a longer rule is refused, even if that sound isn't spoken.

Each specimen in the legend is grown on the bare post. If it would get to 3,500 twigs, past a side of the post or over 200 mm from its root, **only its beginning is shown:** seven rounds of the rule, or 300 twigs if that's fewer. Each `self` starts another round of its branch, and a `next` starts the last one. The frost on the gate is never cut short in this way.

With the standard rules, a sheet takes about a second at most. Rewritten rules can cost far more, since each side branch is tried at every joint, and each `self` starts all of its side branches again. **The limit of 100 steps doesn't stop a rule from running for many minutes, or from using up your memory.** The costliest that were found fill the gate with small steps, and have many side branches and many a `self`. Two rules that are joined by `next` can do it too.

## Your own pronunciations
The file that you give to `--words` is a *word list*. In `compare`, it applies to both remarks. It has lines such as these:

    Siobhan = shivawn
    PC = pee see
    999 = nine nine nine

The left is one word or number, less any punctuation around it. It's heard as the right would be with no list, so entries never chain, and the sheets still quote what you typed. An entry outranks any built-in pronunciation.

It matches whole words, ignoring case, accents, the apostrophe's shape, and a number's commas and script. If a word has no entry, its silent endings come off one at a time until one matches, so "Siobhan's" uses "Siobhan". A number with no entry uses those of the words that it's read as, so `one = wan` changes "21". Sheet 1 says how many typed words used an entry.

Encoding, line ends, blank lines and comments are as in a rules file. A line needs exactly one `=`, exactly one word on the left and at least one on the right, and no word may have two entries. Otherwise the list is refused, with the number of its first wrong line.

## How words are heard
Pronunciation is mostly a guess from spelling, but contractions and numbers have rules of their own.

The endings 'll, 'd, 've and 's leave no sound, so "he'll" muffles as "he" and "you'd've" as "you". "You're" muffles as "your", "they're" as "there" and "we're" as "weer". An acute accent (´) or a backtick (\`) does as well as an apostrophe.

A run of digits, in any script, is one word. Commas between digits belong to it only if they all mark thousands: "1,200" is one number, and "1,200,5" is three. Other punctuation parts numbers, so "7:45" is "seven forty five" and "3.5" is "three five".

- Up to 999,999,999, a number is read in British words: "one hundred and one thousand", "two thousand and five".
- A larger number, or one that starts with 0, is read digit by digit.
- If the letters straight after it are just st, nd, rd or th, they make it an ordinal, so "21st" and "21th" are "twenty first". Other letters are a word apart, as in "R2" and "4thly".
- It may have silent endings, as in "80's" and "4th's".

## How words are quoted
A sheet quotes the words and numbers that you meant as you typed them, such as “He'll”, “Zoë”, “1,200” and “4th”. A long one is cut short.

The lettering is monospaced. A line with anything but Latin-1 characters, curly quotation marks, dashes and ellipses is squeezed or stretched to the width that it would have in that font, where a wide letter counts as two. So pasted “𝐁𝐎𝐋𝐃” letters keep to their room, whichever font they come from. **Only the width is held,** and only by a viewer that obeys SVG's `textLength`, as browsers do. A very tall letter or a pile of accents can still reach the line above or below.

## What's proved
`stet prove` proves the statements on the left, for every input. Each has a limit, which is on the right.

The proofs are about the frost and its records as they're held in memory. A twig is recorded under a sound, each sound under a muffled word, and each muffled word under a typed word. Looking up a twig's sound or word in the records, writing the SVG, and all lettering, figures included, are only tested.

| This is proved | This is only tested |
|-|-|
| **Sentences that muffle to the same sounds, word for word, grow identical frost** from the same seed and rules, even with different word lists. They lose the same twigs in the rescue, though they may name different words as the heaviest loss. | Words that are printed alike have the same sounds. |
| **Branches never cross,** whatever the rules. A twig touches older frost at its own root or not at all, and never runs over the starting point of a branch that was sown along with it. No twig has an end within another's ink, unless one grows from an end of the other. | Later crystals are sown on bare iron, and twigs are drawn no wider than the proof takes them to be. |
| **A twig is recorded under the sound whose rule grew it,** by an F in that rule. A branch passes to another sound only from a rule that has `next`, and then starts that sound's rule from the beginning. | The right sound comes next, and each turn and resizing does what it should. |
| **The rescue melts exactly the twigs that have any point inside the channel,** and leaves the others, with none counted twice. | The channel runs where it should. |
| A word's counts of grown and melted twigs take in all of its own twigs and no other word's, whether it's a muffled word or a typed one. Of the words that are compared, none lost more twigs than the one that's picked as the heaviest loss. | The rescue counts the twigs that really melted, and compares all the typed words. |
| If a sound grew anything, its callout has twigs to choose from, and they're all that sound's own. | The callout's dot and name match the chosen twig, and it quotes the right word. |
| Each sound is recorded under the muffled word that it's part of, and each muffled word under a typed word that muffles to it. No typed word is dropped, repeated or moved, and no word list changes the words that are kept for quoting. | The words and numbers in the sentence are all found. Each is read or respelled as the right words, in the right order. |
| Each line of a word list that's accepted as an entry adds one, which isn't empty, and changes no earlier one. Looking up a word that has its own entry gives that entry. | The right spellings count as the same word, and the entry is what the line says. |
| No rule of over 100 steps is ever grown. | Steps are counted as above, and shorter rules are accepted. |
| No specimen has more than 3,500 twigs, whatever the rules. | It has the right twigs. |

Indexes and number ranges that aren't proved are checked at run time.

## What else is only tested
`stet test` checks these, and `stet test --scripts` runs the scripts below too.

- Words and contractions muffle as they should, and every apostrophe is heard alike.
- Numbers are found and read as above. src/numbers.tests compares them with a plain reading, group by group.
- Every entry in a word list is obeyed, or the list is refused with the number of its first wrong line.
- A remark is heard as it would be with no list, and its numbers and listed words written out.
- The inspector rightly counts the words that used an entry, and notes two words that came out the same.
- Every rule in a file is used, or the file is refused with the number of a line that's wrong.
- A repeated option is refused, and `--out` never replaces the rules or the word list.
- Growth follows the rules. src/replay.tests retraces crystals of generated rules with a plain turtle, and accounts for every twig. It leaves out `~`, which has examples only.
- Each specimen in the legend has its rule's shape. The same turtle retraces the specimens of generated rules, and those and the standard ones are read back from the SVG, twig for twig. A specimen is grown on the post, so what stops a branch there stops it too. The turtle also retraces the beginnings of two endless rules.
- With the standard rules, every specimen is whole.
- With the standard rules, generated speeches and seeds, every lone sound and the longest speeches all frost the post, the hinges and the bars, and each sound that's spoken grows a branch.
- Each callout and detail quotes the very word that grew the branch under its dot.
- The section letters each typed word under what it came out as, clear of all other lettering. A word that came out as several has a bracket under just their percentages.
- Sentences that muffle alike have the same strokes on all three sheets, apart from those brackets.

The scripts in test/ read finished sheets with geometry of their own, which is in test/paper.py:

| Script | What it checks |
|-|-|
| drawings.py | No twigs cross or run into each other's ink, each callout's dot is on a twig of its sound, and each detail shows all that's in its ring. |
| melt.py | The rescue has sheet 1's frost, melted just where the channel is drawn. The channel runs unbroken from the jug's lip to the ground, and under the stuck tongue. |
| figures.py | The metres, the twig counts, the breaths' radii, the scale of each gate and detail, the annex's findings and the tally's bars are true of what's drawn. The legend's rules, copied off the sheet, grow the same frost, and each sound that grew has a specimen that fits its cell and is large enough to make out. |
| specimens.py | With rules that grow on and on, each specimen is in one piece, and is neither a blot nor a speck. A rule that fills the gate leaves sheet 1 quick, and under 5 MB. |
| losses.py | The rescue's metres, its percentages and its heaviest loss are true of what's drawn, and each typed word stands under its own sounds in the section. |
| lettering.py | No two lines of lettering overlap. No leader runs through another callout, a quoted word or a detail's letter. The section's typed words are below its percentages and inside its box. Its brackets are inside the box too, and clear of each other and the lettering. |
| browser.py | As Chromium measures it, lettering in many scripts is no wider than its room, and no two lines overlap. It's skipped if there's no Chromium. |
| footnotes.py | A sheet with arcs explains them, and that line and the gates' captions cover no stroke. |
| tongue.py | Each dimension of the tongue matches its outline. |
| quotes.py | Everything in quotation marks was really typed or really heard, and is never a respelling. |

The first seven try random sentences, seeds or rules, which are the same on every run. test/cases.py says how to try others. All but browser.py measure lettering as DejaVu Sans Mono.
