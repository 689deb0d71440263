# Notes

## Rules that must always hold
1. Any collection that meets the Katz criterion restores the picture exactly.
2. However few shadows I have, every pixel that I'm shown is right, and the rest are marked unknown.
3. I'm told that my collection is enough exactly when it is. A second copy of a shadow adds nothing.
4. A file that's damaged, or belongs to another puzzle, is refused.
5. When I set a puzzle that needs some number of shadows, any that many restore it, and no fewer do.
6. The program never overwrites a shadow. Clearing drafts, or being stopped, never removes or spoils a finished one, or anything that this run didn't create.
7. A million pixels with a dozen shadows come back in seconds.
8. Every version writes the same files for the same size, seed and options, or for the same pixels and options from either kind of picture file. So the format, the directions, the map and its lettering never change, and nor do the size, place, border and colors that my own picture gets.
9. Unless `make` warned me, too few shadows never show a pixel that lies wholly in the puzzle's middle half, each way. If I hide my own picture, they never show a pixel of my secret, or a reflection of one.
10. Enough shadows give back my own picture, in the place that `make` named: exactly, or with no red, green or blue moved by more than 32 if I was told that its colors were reduced. Pure white stays pure.
11. No picture file, however damaged, crashes the program.
12. The message that `peel` spells out is the one that was set, even in a puzzle from an earlier version. Too few shadows never get that line, even if they show all of its lettering.

## Other rules

**Setting a puzzle**
- `make` refuses a folder that isn't empty. If all that's in it is hidden, the refusal names the first such entry, in order of name.
- `make` refuses a made-up map that's too small for its shadows. As a guide, each side should be `--need` squared, and more for many spare shadows, but some larger sizes are refused too, such as 205 by 144 for a dozen. A puzzle has at most 65,535 shadows, and each file has 32 bytes for every one of them.
- Of two sizes with equally few pixels, `make` picks the narrower. If no size will do, it writes nothing and exits with 2.
- `make` warns about any size that it isn't sure of, even one that happens to hide the middle. The warning comes just before the files are written, so a command that's refused earlier has none. If standard error can't be written, the warning is lost, and `make` still exits with 0.
- The size that a warning names has the fewest pixels of those with one of the next 72 widths that `--need` divides. It may be over 2,000 either way.
- A message may have the letters A to Z, which become capitals, digits, spaces and `. , ! ? ' - :`. One that has anything else, or can't fit, is refused.

**My own picture**
- `--secret` is four runs of digits, with commas between them and no signs or spaces.
- A picture that's 1 or 2 pixels wide or tall has no pixel wholly in its middle half. So without `--secret` it has no secret, and is just centered.
- With `--mirror`, a pixel of the border stays white just if it would reflect the secret and some collection that's too small would show it. That goes for the default secret too, and never happens with `--need 1`. `make` neither warns of it nor refuses.
- With `--mirror`, colors are picked by how often they're in my picture itself, and not in its reflections.
- A picture may come through a pipe. It's held in memory, at 4 bytes a pixel, and is read in full before a size is looked for.
- A PNG is damaged if any checksum is wrong, its chunks are out of order, a pixel isn't in its palette, or it has more or less data than its rows need. Whatever follows its last chunk is ignored, and so is an animation.
- A PNG's orientation counts if it's one whole field with one unsigned number, of 1, 2 or 4 bytes, in any of its `eXIf` chunks, even after JPEG's `Exif` label. A PNG that's damaged as well is refused as damaged.
- Only white space and comments may follow a PPM's pixels, so a file of several pictures is refused. A P3 file may have comments anywhere, and needn't end with a newline, so one that's cut short inside its very last number isn't noticed.
- If a comment touches a P6 file's `255`, the file's size decides where its pixels start. Any further comments, and then one space, belong to the header for as long as the file has bytes to spare. So `255#\n` and then ` AB\n` is read as the pixel `AB\n`.

**Playing**
- Two files belong to one puzzle if they have the same directions and their pictures come back the same, in the same colors.
- A file whose sums were edited and whose hashes were mended belongs to another puzzle. `check` can only notice that beside a genuine file. `peel` also refuses it if its sums contradict the pixels that are found.
- One bad file stops the whole command, and is named. If several are bad, that's the first. A file that's rewritten while it's being read may be refused as damaged.
- A shadow may come through a pipe, which is held in memory.
- `peel` exits with 0 even if the picture is incomplete. Its `--out` replaces any plain file but a shadow, and refuses a pipe, or a device other than /dev/null.
- A terminal with fewer than 256 colors gets the drawing without colors.
- For my own picture, the checkerboard has two colors that are far from all of the picture's. A terminal with 256 colors draws each known pixel in the nearest of its colors but those two.

**Being stopped**
- After Ctrl-C, a request to terminate or a hangup, a command prints nothing more, clears its drafts and ends by that signal. `make` leaves no shadows, or all of them if it had begun to name them. The disk needs about a second to free each 3 GB of drafts, and the command gives up after a minute. One that's killed outright leaves its drafts, which are hidden. `peel`'s goes with the next save to that name. `make`'s stay for good, beside shadows that are whole but may not all be there.
- If `make`'s output is lost, the shadows stay, though it exits with 2. A reader that goes away, as with `| head`, ends any command quietly with 141.
