# Reviews

## 2027-01-07, at 9900416
Two small bugs, both in the lettering of unusual text. I found no panic, lost data or wrong frost.

### What I tried
- Every given case and the ticket's three heaviest losses, which are all right.
- The build from before the ticket, side by side. Of 1,029 words and 2,400 numbers and ordinals, only those with the nine ordinals changed. 25 sentences had the same sheet 1, and the same strokes in the rescue.
- The section for 150 English sentences, whose words were clear of each other, and for 250 strings of marks, joiners, digits and apostrophes, whose words were as typed and in order. I measured 16 more sections in Chromium.
- losses.py, lettering.py, melt.py and figures.py with 60 new rounds each, and drawings.py with 20.
- Letters of every script alone, and with their case and accents changed. Word lists in eight scripts.
- Remarks of up to 131 KB and a list of 200,000 entries, which took 1.2 s at most.
- `--out` onto the word list by a link, a hard link and /dev/stdin, onto a folder and into a missing one. `rules` piped into `--rules`.

### Bugs
1. **Typed words in the section overlap if DejaVu Sans Mono lacks their letters.**
   - Input: `rescue` of "𝐇𝐄𝐋𝐏 𝐌𝐄 𝐌𝐔𝐌𝐌𝐘 𝐒𝐎𝐌𝐄𝐁𝐎𝐃𝐘 𝐂𝐎𝐌𝐄 𝐍𝐎𝐖 " four times over, opened in Chromium with the DejaVu fonts. These are the bold letters that people paste from the web.
   - Right: the words keep clear of each other. "No lettering in the section overlaps other lettering" is a must in the ticket, and rule 12 in NOTES.md. README.md warns that such letters may be wider, but neither rule makes an exception.
   - Seen: “𝐒𝐎𝐌𝐄…” runs 17 px into “𝐌𝐔𝐌𝐌𝐘” and covers most of its Y, and 13 of the 20 neighbouring pairs overlap. Inuktitut does it too: in "ᐅᖃᕋ ᓂᐱᓐᖓᔪᖅ ᐃᑲᔪᙵ ᐊᓈᓇᒐ ᐅᖃᐅᑎᒍᒃ ᑭᖑᕙᕐᓂᐊᕋᒪ ᖁᔭᓐᓇᒦᒃ ᐃᓄᒃᑎᑐᑦ " three times over, the second and third words overlap by 9 px. Russian, Hebrew and Arabic were clear. There was no font here for Indian or East Asian scripts, so those are untried.
2. **A six-letter Korean word is cut short, with no neighbour.**
   - Input: `rescue 안녕하십니까`.
   - Right: “안녕하십니까”. NOTES.md says that a typed word is cut "past 10 letters", and shorter "only if it would run into a neighbour". If wide letters are meant to count twice, it's NOTES.md that's wrong.
   - Seen: “안녕하십…”, in both the heaviest loss and the section.

### For the owner to decide
- **A rule within the limit can still use up the memory,** as README.md says. The second rule in its table had taken 2.4 GB when I stopped it after 20 s, with no warning. That matters if people swap rules files. Should growth have a limit of its own?
- **The cut at 10 letters takes ordinary words and numbers,** even where there's room: the heaviest loss of "Congratulations" is “Congratul…”, and that of "1,000,000,000" is “1,000,000…”, which reads as a million. NOTES.md already asks about this.
- **A right-to-left override inside a word reverses the figures after it.** With `rescue "$(printf 'ab\u202ecd')"`, Chromium shows "at 4,921 of its 37,073 twigs" as "sgiwt 370,73 sti fo 129,4 ta". Hardly anyone would type that, so I haven't counted it as a bug.
