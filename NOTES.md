# Notes

## Open questions
None.

## Rules that must always hold
1. Sentences that muffle alike grow identical frost from the same seed, on every sheet, however they were typed, and with whichever apostrophe.
2. Branches never cross, whatever rules I write.
3. Every callout names the sound that really grew the branch it points at, and quotes the word or number that I typed to make that sound, never its respelling.
4. With the standard rules, whatever I say, even a lone whimper, grows frost on the post, the hinges and the bars.
5. The legend shows the rules that really grew the frost, and each specimen has the shape that its rule gives, unbroken from its root. Growth that goes on and on shows only its beginning, large enough to make out.
6. The rescue melts the frost in the water's channel and no other, and the channel reaches the tongue.
7. Every word that a sheet quotes as meant is one that I typed, as I typed it and never its respelling, apart from words cut short and the whimper of an empty remark.
8. Every count, length, percentage and dimension on a sheet is true of what's drawn there.
9. Every rule in my file is used, or the file is refused and I'm told which line is wrong.
10. Every entry in my word list is obeyed, or I'm told which line is wrong.
11. A remark grows exactly the frost that it would with no list, and its numbers and listed words written out.
12. No lettering in the section overlaps other lettering or a bracket, and what I typed keeps to its own room on every sheet, within the limit that README.md gives.
13. No file that I give as rules or as a word list is ever ignored or overwritten.
14. The section shows which percentages belong to each word that it quotes.
15. With the standard rules, every specimen is whole.

## Other rules that a user would notice
- T, d, n and l are lost. A hiss becomes "h", unless it comes after the word's last vowel, where it's lost. B and p become "m", k becomes "g" and r becomes "w". Two vowels that meet get a "y" or a "w" between them.
- Case and accents don't change how a word is pronounced. Nor does an apostrophe, outside the contractions that README.md lists.
- Typed or read from digits, seven is "hehheh", eleven and eleventh "ihyehheh", hundred "huhweh", and nineteen, nineteenth and ninety "iyee". Each of twentieth to ninetieth is its ten with "yeh" added.
- Commas mark thousands if there are one to three digits before the first and three after each. So "0,200" is one number, read digit by digit, and "1234,567" is two. Only the plain comma does this, and any other character between digits parts them, even an invisible one.
- An ordinal's letters may have accents, but no apostrophe before or between them: "4'th" is “4” and “th”. A number that's read digit by digit can be an ordinal, so "00th" is "zero zeroth".
- A number can have a silent ending, so "80's" muffles as "80". It tries the entries "80's", "80" and "eighty", but not "eighty's". After other punctuation, as in "Jr.'s", the apostrophe is taken for a quotation mark, and the "s" is a word of its own.
- Punctuation between words doesn't change the muffling or the breaths, so "I did it, for science!" grows the same frost as "i did it for science".
- A quoted word keeps its capitals, its accents and any apostrophe between its letters, but not the punctuation around it. The apostrophes are ' ’ ‘ ʼ ʻ ′ ＇ ´ and \`. Any other punctuation ends a word, and so does a digit: "well-fed" is “well” and “fed”, and "R2" is “R” and “2”.
- For the inspector's note on two words that came out the same, words that differ only in case, accents, the shape of the apostrophe, or a number's commas and script are one word. "No, no" and "1200, 1,200" get no note, and "Its, it's" and "2, two" get one.
- That note compares and quotes all that each typed word came out as, so "21, 22" gets none. The quotation is cut short past 120 letters, which holds any number up to 999,999,999, and so is any one word in it past 24.
- If an entry of the word list was used, sheet 1 says for how many typed words, repeats included. A number counts once, however many of the words that it's read as have entries.
- An ordinal has an entry of its own: "4th" doesn't use that of "4", nor "21th" that of "21st". "007" doesn't use that of "7". An empty remark's whimper takes no entry, though a typed "mm" does.
- A word with no surviving sound, or in another alphabet, is the grunt "uh". Vowel signs, as in Hindi or Thai, break it into several grunts, but it's quoted whole, and the inspector counts it as one word. A sentence with no words is the whimper "m", which the inspector counts as one word.
- A hyphen in muffled text parts two sounds that would read as one: "a-h" isn't "ah".
- A breath is as many whole words as fit in four sounds, or one longer word. More breaths cover more of the gate.
- A breath's arc is how far it carried, and sheet 1 and the annex say so. Its crystals grow on past the arc, and a sound that finds no room within it is sown beyond it.
- The gate has only so much room, so a breath may leave no mark, even in an ordinary sentence. The inspector then says how many left none. Long text is cut short with an ellipsis, but the frost grows from all of it.
- A branch stops at other frost, a point where other frost is about to start, the tongue, the ground or a little past the iron. It also stops at a step under 0.9 mm, or a fork narrower than about 11 degrees.
- The channel starts at the jug's lip, so the falling water melts any frost that sticks up into it.
- The rescue's heaviest loss is the one typed word, at one place in the sentence, that lost the most twigs, even if the section had no room to show it. Its twigs are those of all that it came out as, so "21" and "twenty one" melt alike, but may have different heaviest losses.
- The section letters each typed word once, centred under as much of what it came out as is shown. Its bracket spans those columns, even if only one is shown. The ellipsis for the rest of a long remark gets no word, and is in no bracket.
- Callouts, the heaviest loss and the section cut a typed word short past 10 letters, even where there's room. A wide letter, as in Korean, counts as two. The section cuts it shorter only if it would run into a neighbour.
- A callout keeps clear of the others and of the details' letters, even if its leader has to cross another or point at a light twig. If there's no such place, it stays where it is.
- A rewritten rule may be empty. Its sound then grows nothing and gets no callout.
- A scale is always of full size. The annex letters each gate ×0.73, so a ×3 detail there is about 4.1 times its ring.
- The legend lists only the sounds that were spoken.
- A specimen is one branch, grown upward on the bare post from a step of 11 mm, or a longer one if its rule would shrink that to nothing. It's of the sound's first use in the speech, and what it hands over to other sounds is dimmed. A whole specimen is magnified three times at most, but a beginning always fills its square.
- A rules file that isn't UTF-8, even in a comment, is refused with the number of the first such line. A word list is too, unless an earlier line is wrong in another way.
- `--out` may replace any file but those given to `--rules` and `--words`.
- The program makes SVG and text only. No sound file is asked for.
