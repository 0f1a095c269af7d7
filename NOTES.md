# Notes

## Open questions
- Does punctuation change how a sentence muffles? The spec doesn't say. Here it doesn't, so "I did it, for science!" grows the same frost as "i did it for science".
- The spec allows sound as WAV, but asks for nothing to be heard. The program makes SVG and text only.

## Rules that must always hold
1. Sentences that muffle alike grow identical frost from the same seed, on every sheet.
2. Branches never cross, whatever rules I write.
3. Every callout names the sound that really grew the branch it points at.
4. Whatever I say, even a lone whimper, grows frost on the post, the hinges and the bars.
5. The legend shows the rules that really grew the frost.
6. The rescue melts the frost in the water's channel and no other, and the channel reaches the tongue.
