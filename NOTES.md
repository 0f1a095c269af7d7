# Notes

## Open questions
- Should a rule's cost be limited, as well as its length? A rule of 100 steps can still take over 16 GB, or 21 minutes, and README.md has both. Here any rule within the limit is grown. A cap on the branches that are tried would bound the cost, but would refuse some rules only once they'd begun to grow. Dropping branches that are too small to grow changes the order of the others, and so the standard frost.
- Should a specimen be grown on open paper? Here it's cut off where the post ends, about 30 steps up and 12 to each side, or by the tongue, about 8 steps down. So 40 Fs and then `[+90 F]` is shown without its arm, and a rule that never shrinks takes the shape of the gate. On open paper, such a rule would need some other place to stop.

## Rules that must always hold
1. Sentences that muffle alike grow identical frost from the same seed, on every sheet, however they were typed, and with whichever apostrophe.
2. Branches never cross, whatever rules I write.
3. Every callout names the sound that really grew the branch it points at, and quotes the word that made that sound.
4. With the standard rules, whatever I say, even a lone whimper, grows frost on the post, the hinges and the bars.
5. The legend shows the rules that really grew the frost, and each specimen has the shape that its rule gives.
6. The rescue melts the frost in the water's channel and no other, and the channel reaches the tongue.
7. Every word that a sheet quotes as meant is one that I typed, as I typed it, apart from digits, words cut short and the whimper of an empty remark.
8. Every count, length, percentage and dimension on a sheet is true of what's drawn there.
9. Every rule in my file is used, or the file is refused and I'm told which line is wrong.

## Other rules that a user would notice
- T, d, n and l are lost. A hiss becomes "h", unless it comes after the word's last vowel, where it's lost. B and p become "m", k becomes "g" and r becomes "w". Two vowels that meet get a "y" or a "w" between them.
- Case and accents don't change how a word is pronounced. Nor does an apostrophe, outside the contractions that README.md lists. Digits of any script are read one at a time.
- A number can have a silent ending, so "80's" muffles as "80". After other punctuation, as in "Jr.'s", the apostrophe is taken for a quotation mark, and the "s" is a word of its own.
- Punctuation between words doesn't change the muffling or the breaths, so "I did it, for science!" grows the same frost as "i did it for science".
- A quoted word keeps its capitals, its accents and any apostrophe between its letters, but not the punctuation around it. The apostrophes are ' ’ ‘ ʼ ʻ ′ ＇ ´ and \`. Any other punctuation ends a word, and so does a digit, which is quoted by its name: "well-fed" is “well” and “fed”, and "R2" is “R” and “two”.
- For the inspector's note on two words that came out the same, words that differ only in case, accents or the shape of the apostrophe are one word. "No, no" gets no note, and "Its, it's" gets one.
- A word with no surviving sound, or in another alphabet, is the grunt "uh". Vowel signs, as in Hindi or Thai, break it into several grunts, but it's quoted whole, and the inspector counts it as one word. A sentence with no words is the whimper "m", which the inspector counts as one word.
- A hyphen in muffled text parts two sounds that would read as one: "a-h" isn't "ah".
- A breath is as many whole words as fit in four sounds, or one longer word. More breaths cover more of the gate.
- A breath's arc is how far it carried, and sheet 1 and the annex say so. Its crystals grow on past the arc, and a sound that finds no room within it is sown beyond it.
- The gate has only so much room, so in a very long speech some breaths leave no mark, and the inspector says how many. Long text is cut short with an ellipsis, but the frost grows from all of it.
- A branch stops at other frost, a point where other frost is about to start, the tongue, the ground or a little past the iron. It also stops at a step under 0.9 mm, or a fork narrower than about 11 degrees.
- The channel starts at the jug's lip, so the falling water melts any frost that sticks up into it.
- The rescue's heaviest loss is the one word, at one place in the sentence, that lost the most twigs, even if the section had no room to show it.
- A callout keeps clear of the others and of the details' letters, even if its leader has to cross another or point at a light twig. If there's no such place, it stays where it is.
- A rewritten rule may be empty. Its sound then grows nothing and gets no callout.
- A scale is always of full size. The annex letters each gate ×0.73, so a ×3 detail there is about 4.1 times its ring.
- The legend lists only the sounds that were spoken.
- A specimen is one branch, grown upward on the bare post from a step of 11 mm, or a longer one if its rule would shrink that to nothing. It's of the sound's first use in the speech, and what it hands over to other sounds is dimmed.
- A rules file that isn't UTF-8, even in a comment, is refused with the number of the first such line.
- `--out` may replace any file but the one given to `--rules`.
- The program makes SVG and text only. No sound file is asked for.
