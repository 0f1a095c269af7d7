# Notes

## Open questions
None.

## Rules that must always hold
1. Sentences that muffle alike grow identical frost from the same seed, on every sheet, however they were typed, and with whichever apostrophe.
2. Branches never cross, whatever rules I write.
3. Every callout names the sound that really grew the branch it points at, and quotes the word or number that made that sound. Whatever a sheet quotes as meant is as I typed it and never its respelling, apart from words cut short and the whimper of an empty remark.
4. With the standard rules, whatever I say, even a lone whimper, grows frost on the post, the hinges and the bars.
5. The legend shows the rules that really grew the frost, and each specimen has the shape that its rule gives, unbroken from its root. With the standard rules, every specimen is whole. Growth that goes on and on shows only its beginning, large enough to make out.
6. The rescue melts the frost in the water's channel and no other, and the channel reaches the tongue.
7. Every count, length, percentage and dimension on a sheet is true of what's drawn there.
8. No file that I give as rules or as a word list is ever ignored or overwritten, though `--out` may replace any other. Every rule or entry in it is used, or the file is refused and I'm told which line is wrong.
9. A remark grows exactly the frost that it would with no list, and its numbers and listed words written out.
10. The section shows which percentages belong to each word that it quotes, and none of its lettering overlaps other lettering or a bracket.
11. What I typed keeps to its own room on every sheet, within the limit that README.md gives.

## Other rules that a user would notice
### Hearing
- T, d, n and l are lost. A hiss becomes "h", unless it comes after the word's last vowel, where it's lost. B and p become "m", k becomes "g" and r becomes "w". Two vowels that meet get a "y" or a "w" between them.
- Case, accents and the punctuation between words change neither the muffling nor the breaths. Nor does an apostrophe, outside the contractions that README.md lists.
- The apostrophes are ' ’ ‘ ʼ ʻ ′ ＇ ´ and \`. Any other punctuation ends a word, and so does a digit, so "well-fed" is “well” and “fed”. After other punctuation, as in "Jr.'s", an apostrophe is taken for a quotation mark, and the "s" is a word of its own.
- A word with no surviving sound, or in another alphabet, is the grunt "uh". Vowel signs, as in Hindi or Thai, break it into several grunts, but it's quoted whole, and the inspector counts it as one word. A sentence with no words is the whimper "m", which the inspector counts as one word.
- A hyphen in muffled text parts two sounds that would read as one: "a-h" isn't "ah".
- A breath is as many whole words as fit in four sounds, or one longer word.

### Numbers and word lists
- Typed or read from digits, seven is "hehheh", eleven and eleventh "ihyehheh", hundred "huhweh", and nineteen, nineteenth and ninety "iyee". Each of twentieth to ninetieth is its ten with "yeh" added.
- Commas mark thousands if there are one to three digits before the first and three after each. So "0,200" is one number, and "1234,567" is two. Only the plain comma does this, and any other character between digits parts them, even an invisible one.
- An ordinal's letters may have accents, but no apostrophe before or between them: "4'th" is “4” and “th”. A number that's read digit by digit can be an ordinal, so "00th" is "zero zeroth".
- "80's" tries the entries "80's", "80" and "eighty", but not "eighty's". An ordinal has an entry of its own: "4th" doesn't use that of "4", nor "21th" that of "21st". "007" doesn't use that of "7". An empty remark's whimper takes no entry, though a typed "mm" does.
- Sheet 1's count of the typed words that used an entry includes repeats, and is left out if it's 0. A number counts once, however many of the words that it's read as have entries.

### Growth
- More breaths cover more of the gate. A breath's crystals grow on past its arc, as sheet 1 and the annex say, and a sound that finds no room within the arc is sown beyond it.
- The gate has only so much room, so a breath may leave no mark, even in an ordinary sentence. The inspector then says how many left none.
- A branch stops at other frost, a point where other frost is about to start, the tongue, the ground or a little past the iron. It also stops at a step under 0.9 mm, or a fork narrower than about 11 degrees.
- A rewritten rule may be empty. Its sound then grows nothing and gets no callout.
- A rules file that isn't UTF-8, even in a comment, is refused with the number of the first such line. A word list is too, unless an earlier line is wrong in another way.

### The sheets
- A quoted word keeps its capitals, its accents and any apostrophe between its letters, but not the punctuation around it.
- Callouts, the heaviest loss and the section cut a typed word short past 10 letters, where a wide letter, as in Korean, counts as two. The section cuts it shorter only if it would run into a neighbour. A long remark is cut short with an ellipsis, but the frost grows from all of it.
- A callout keeps clear of the others and of the details' letters, even if its leader has to cross another or point at a light twig. If there's no such place, it stays where it is.
- A scale is always of full size. The annex letters each gate ×0.73, so a ×3 detail there is about 4.1 times its ring.
- A specimen is one branch, grown upward from a step of 11 mm, or a longer one if its rule would shrink that to nothing. It's of the sound's first use in the speech, and what it hands over to other sounds is dimmed. A whole specimen is magnified three times at most, but a beginning always fills its square.
- For the inspector's note on two words that came out the same, words that differ only in case, accents, the shape of the apostrophe, or a number's commas and script are one word. "No, no" and "1200, 1,200" get no note, and "Its, it's" and "2, two" get one.
- That note compares and quotes all that each typed word came out as, so "21, 22" gets none. The quotation is cut short past 120 letters, which holds any number up to 999,999,999, and so is any one word in it past 24.
- The channel starts at the jug's lip, so the falling water melts any frost that sticks up into it.
- The heaviest loss is one typed word at one place in the sentence, even if the section had no room to show it. Its twigs are those of all that it came out as, so "21" and "twenty one" melt alike, but may have different heaviest losses.
- The section letters each typed word once, centred under as much of what it came out as is shown. Its bracket spans those columns, even if only one is shown. The ellipsis for the rest of a long remark gets no word, and is in no bracket.
