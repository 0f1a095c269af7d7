# Reviews

## 2027-01-07, at 9900416
Two small bugs, both in the lettering of unusual text. I found no panic, lost data or wrong frost.

### What I tried
- Every given case and the ticket's three heaviest losses, which are all right.
- The build from before the ticket, side by side. Of 1,029 words and 2,400 numbers and ordinals, only those with the nine ordinals changed. 25 sentences had the same sheet 1, and the same strokes in the rescue.
- The section for 150 English sentences, whose words were clear of each other, and for 250 strings of marks, joiners, digits and apostrophes, whose words were as typed and in order. I measured 16 more sections in Chromium.
- losses.py, lettering.py, melt.py and figures.py with 60 new rounds each, and drawings.py with 20.
- Letters of every script alone, and with their case and accents changed. Word lists in eight scripts.
- Remarks of up to 131 KB and a list of 200,000 entries, which took 1.2 s at most.
- `--out` onto the word list by a link, a hard link and /dev/stdin, onto a folder and into a missing one. `rules` piped into `--rules`.

### Bugs
1. **Typed words in the section overlap if DejaVu Sans Mono lacks their letters.**
   - Input: `rescue` of "𝐇𝐄𝐋𝐏 𝐌𝐄 𝐌𝐔𝐌𝐌𝐘 𝐒𝐎𝐌𝐄𝐁𝐎𝐃𝐘 𝐂𝐎𝐌𝐄 𝐍𝐎𝐖 " four times over, opened in Chromium with the DejaVu fonts. These are the bold letters that people paste from the web.
   - Right: the words keep clear of each other. "No lettering in the section overlaps other lettering" is a must in the ticket, and rule 12 in NOTES.md. README.md warns that such letters may be wider, but neither rule makes an exception.
   - Seen: “𝐒𝐎𝐌𝐄…” runs 17 px into “𝐌𝐔𝐌𝐌𝐘” and covers most of its Y, and 13 of the 20 neighbouring pairs overlap. Inuktitut does it too: in "ᐅᖃᕋ ᓂᐱᓐᖓᔪᖅ ᐃᑲᔪᙵ ᐊᓈᓇᒐ ᐅᖃᐅᑎᒍᒃ ᑭᖑᕙᕐᓂᐊᕋᒪ ᖁᔭᓐᓇᒦᒃ ᐃᓄᒃᑎᑐᑦ " three times over, the second and third words overlap by 9 px. Russian, Hebrew and Arabic were clear. There was no font here for Indian or East Asian scripts, so those are untried.
2. **A six-letter Korean word is cut short, with no neighbour.**
   - Input: `rescue 안녕하십니까`.
   - Right: “안녕하십니까”. NOTES.md says that a typed word is cut "past 10 letters", and shorter "only if it would run into a neighbour". If wide letters are meant to count twice, it's NOTES.md that's wrong.
   - Seen: “안녕하십…”, in both the heaviest loss and the section.

### For the owner to decide
- **A rule within the limit can still use up the memory,** as README.md says. The second rule in its table had taken 2.4 GB when I stopped it after 20 s, with no warning. That matters if people swap rules files. Should growth have a limit of its own?
- **The cut at 10 letters takes ordinary words and numbers,** even where there's room: the heaviest loss of "Congratulations" is “Congratul…”, and that of "1,000,000,000" is “1,000,000…”, which reads as a million. NOTES.md already asks about this.
- **A right-to-left override inside a word reverses the figures after it.** With `rescue "$(printf 'ab\u202ecd')"`, Chromium shows "at 4,921 of its 37,073 twigs" as "sgiwt 370,73 sti fo 129,4 ta". Hardly anyone would type that, so I haven't counted it as a bug.

## 2027-01-07, at 925982e
This looked where the review above didn't: sheet 1, the annex, rewritten rules and the command line. Two bugs, both in the legend, and both only with rewritten rules. I found no panic or wrong frost. The two bugs above are still open.

### What I tried
- Sheet 1 for 900 passages of 1 to 200 words, with mixed seeds. Every sound grew and had a callout, each callout's uncut word was in the passage and had its sound, and no lettering overlapped. For 300 of them, the annex grew the same twigs from the passage and from a copy in capitals with added dashes.
- About 45 short rules such as a curious user might write, each given to every sound, and timed. I looked at six sheets in Chromium.
- 20,000 numbers against a reading of my own, and 1,500 random word lists against the remark written out. All agreed.
- All 9,937 punctuation marks, symbols, spaces and control characters, inside a word and around it. Control characters and markup in a remark left all three sheets well formed.
- About 50 odd rules files and word lists, remarks that start with a dash, and bad seeds.
- `--out` through links, into a pipe, from six runs at once, and cut short by a limit on file size, which left the old sheet whole. A write to /dev/full by `--out` was denied here, so a full disk was tried only on standard output.

### Bugs
1. **Sheet 1 takes nearly two minutes and comes to 103 MB, for frost that the other sheets draw in seconds.**
   - Input: `draw "Please tell mum that I will be late for tea because of the gate"`, with a rules file that gives each of the 20 sounds `10% F 400% 250% [+60 self] [-60 self] self`. That's 13 steps and two side branches, and it makes a fine maze.
   - Right: a few seconds and a few MB. With the same remark and rules, `rescue` takes 1.3 s and writes 2.3 MB, and `compare` draws the gate twice in 2.6 s. README.md allows about 20 s for a rule that fills the gate with 20 side branches, and doesn't say that sheet 1 costs more than the others.
   - Seen: 107 s and 103 MB. The gate has 120,206 twigs, and the legend's 12 thumbnails have 6.3 million. With the plainer `F [+60 50% self] [-60 50% self] self`, sheet 1 takes 7 s and 16 MB, of which 14 MB is the legend.
2. **The specimen of a rule that doesn't shrink is a white silhouette of the ironwork.**
   - Input: `draw "I did it for science"`, with the one rule `ih = F [+60 50% self] [-60 50% self] self`.
   - Right: a stem with side branches at 60 degrees, as detail B shows. Rule 5 in NOTES.md says that "each specimen has the shape that its rule gives", and a later line that it's "one branch, grown upward on the bare post". README.md says that what stops a branch on the post stops a specimen, but not that one may spread over the gate.
   - Seen in Chromium: a nearly solid picture of the post, the top bar and the gate's upright, in which no branch can be made out. The fern of "i", whose rule wasn't changed, is also lost, as a speck on a grey flag. With the rules of bug 1, all 12 specimens are solid white pictures of the whole gate.

### For the owner to decide
- **An ordinary sentence can lose a breath.** NOTES.md says that this happens "in a very long speech". But "Please ring my mother on 01632 960123 and tell her that I will be late for tea" gets "1 breath left no mark", and 32 of my 91 passages of 25 words lost one or more. With the plainer rules of bug 1, its remark loses 7 of its 8 breaths, and 9 of its 12 sounds grow nothing. The inspector does say so. Should every breath be given room, up to some length?
- **A second `--words` or `--rules` drops the first file without a word, and lets `--out` replace it.** `draw tea --words a.words --words b.words -o a.words` ignores a.words, writes the sheet over it and exits with 0. NOTES.md says that the last option counts, but also that `--out` never replaces a file given to these two. Should a repeated one be refused?
- **"Ninth" and "zeroth" don't sound like their numbers.** `say "nine 9th zero 0th"` gives "I ih heewoh hehwo", where one would expect "I I heewoh heewoh". The ticket mended nine other ordinals, and says that all other words stay as they were, so this isn't a bug.
