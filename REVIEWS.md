# Reviews

## 2027-01-07, at adaf04d

### Bug: with the defaults, `peel` garbles a two-line message, and draws 8 as 0

    shadows make hunt --seed 1 --message "Locker 88 main hall"
    shadows peel hunt/*.shadow

**The right answer** is a drawing that reads LOCKER 88 MAIN HALL. README.md says "Two short lines of a message can be read in 80 columns", and these are the default size and columns.

**The program** says that every pixel is known, exits with 0, and draws this:

    █   ▀▀▄ ▄▀▀  ▄▀ █▀▀ ▀▄   █▀██▀█
    █▄▄ ▄▄▀ ▀▄▄  ▀▄ █▄▄  █   █▄██▄█
    ▄     ▄  ▄▄▄▄  ▄   ▄▄  ▄  ▄  ▄
    █▀▄▀ █▄█  █ █▀▄█   ██ █▄█ █  █
    █    █ █ ▄█▄█  █   ██ █ █ █▄ █▄▄

All that it prints is the same, byte for byte, as for "Locker 00 main hall", with colors or without. So a player who has won every shadow is given a wrong number, with no warning. README.md's own "Under the old oak" is garbled too at this size: each E looks like a C, and the H has no bar. It's drawn rightly with `--need 8`, which picks 640 by 400, and so is the locker's message with `--columns 81`.

### For the owner to decide
1. **A border lets a player who writes a program get the secret early.** NOTES.md names this gap, and here's its size. I hid a 1,000 by 700 picture with README.md's `--secret 850,100,100,80`, so all 12 shadows are needed. I then peeled with a short program of my own, which was told the picture's place and the kind of border. With a white border, 6 shadows gave 63% of the secret exactly, 7 gave 95% and 9 gave all of it. With `--mirror`, and told where its white patches are, 10 gave the whole picture.
2. **With `--need 2`, one shadow gives the treasure away.** As NOTES.md says, its sums drawn in gray plainly show the trail and the X. `peel` alone can show where the X is, too: after `make hunt --shadows 2 --seed 22`, `peel hunt/02.shadow --out map.png` shows its two upper tips, just above the middle half. README.md says that the last shadow uncovers the X. I saw tips for 5 of 50 seeds with `--need 2`, and for none with 4 or 8.
3. **Stopping `peel --out` leaves a hidden draft.** Ctrl-C or a request to terminate, while saving a 16,008 by 12,000 map as x.png, left about 250 MB in `.x.png.….saving~`. The next save to that name removed it. No rule covers this, but you asked for `make` to clear its drafts.
4. **`--mirror` leaves white patches without saying so.** This is NOTES.md's open question. It isn't rare: the picture and secret in 1 get 6,746 white pixels.
5. **A small PNG can take all the memory.** A valid one of 65,535 by 65,535, in 0.5 MB, took 12 GB and 10 s before it was refused as too large.
6. **Hundreds of needed shadows peel slowly, even when the steps have one width.** A 1 by 1 picture with `--shadows 300` becomes 300 by 44,851, which is made in 0.3 s and peeled in 59 s. That's still pixels times shadows, but README.md gives such times only for mixed widths.

Two more gaps are as NOTES.md says, and seem harmless. `check` calls a wholly forged set enough where `peel` refuses it, and a P3 file that's cut inside its last number is accepted.

### What I tried, and found right
- 3,300 random pictures of up to 160 by 160, with secrets at the edges, 1 to 5,000 colors and up to 16 shadows, most with `--mirror`. I compared the restored picture, its border and the notice of reduced colors with a model. None of 18,700 collections that were too small showed the secret or a reflection of it.
- 2,900 puzzles that I wrote myself, in any directions and with copies, against a plain peeler and Katz's criterion. Each was tried again with a file that had a wrong bit, was cut short or was too long.
- The middle half of maps whose size `make` picked, for 15 pairs of `--shadows` and `--need`.
- 54 PNGs from Go's image library, which include part of PngSuite, and 300 generated ones, against Go's decoder. A PNG and a PPM were cut at every byte.
- Symbolic and hard links, pipes, `--out` onto a shadow by several names, `peel`'s PNG as `make`'s picture, odd file names, closed outputs and a limit on file size.
- Three setters in one folder at once, a shadow that's rewritten during `peel`, and `make` under Ctrl-C and `nohup`.
- Sides of 1 and 65,535, 2,000 shadows, a million pixels (0.14 s at worst) and a 4,000 by 3,000 picture of noise (2 s).

## 2027-01-07, at 6680338

I looked where the review above didn't, and found no new bug. The code hasn't changed since, so its bug and its six questions still stand.

### For the owner to decide
1. **A second `--secret` drops the first, with no warning.** Any repeated option takes its last value, which is common, but here a setter who has two things to hide gives one away. With a 1,000 by 700 picture:

       shadows make hunt --picture park.ppm --secret 20,20,100,80 --secret 450,300,100,80

   This exits with 0, and writes the same files as the second `--secret` alone does. Though all 12 shadows are needed, `peel` shows 1,980 of the first rectangle's 8,000 pixels with shadows 1 and 2, and all of them with 1 to 8. Should it be refused? Neither README.md nor NOTES.md says what happens.
2. **A P6 file whose header has Windows line ends is usually refused, but sometimes hidden in the wrong colors.** Such a file breaks the format, and the extra byte shifts every sample by one. If its last byte happens to be white space or `#`, NOTES.md's rule on what may follow the pixels lets it through. `P6\r\n2 1\r\n255\r\n` with the pixels (255, 0, 0) and (200, 0, 32) is accepted, and comes back as (10, 255, 0) and (0, 200, 0). With 33 in place of 32, it's refused as damaged.
3. **A PNG's EXIF orientation is ignored, which README.md doesn't say.** A 40 by 20 PNG whose `eXIf` chunk says to turn it a quarter is hidden unturned. A setter who measures `--secret` in a viewer that does turn it would hide the wrong part.

### What I tried, and found right
- The largest map, 65,535 by 65,535, with 15 shadows and a message: 28 GB of files, made in 27 s, checked in 11 s and peeled in 32 s and 4.1 GB. I also peeled 9 of the 15.
- 1,121 random maps of up to 4 million pixels, with either side up to 65,535 and up to 40 shadows. Different collections gave the same picture, and the sizes that the warnings named drew no warning (I tried those under 30 million pixels). For maps under 400,000 pixels, each partial picture and its count agreed with the whole one.
- Those maps on a terminal with full color, 256 colors and `NO_COLOR`, in 1 to 400 columns. Each drawing marked as unknown just what the PNG did, and in full color the known pixels matched too.
- The middle half at sizes that I gave: the lowest heights that draw no warning, for over 300 mixes of width, `--shadows` and `--need`, with the tallest steps of either lean. None of it showed.
- 600 small pictures, against a search of every size and place. Each got the smallest size, and was as near to centered as it could be.
- The time to pick or name a size, for 1,500 commands with up to 65,535 shadows. None took 2 s.
- Builds of older commits. 290 maps had the same files as before the tuning (9a984b4). 300 maps and 300 pictures had the same files and output as before `--mirror` (4c666ba), and that build peeled mirrored puzzles just as this one does. One to four cores write the same files.
- Every bit of a shadow's direction flipped, in four puzzles, alone and among good files.
- Two or many signals in a row during `make`, `make` suspended for 75 s, pipes that stall for 75 s, and six `peel`s saving to one name at once.
- `--out` onto a dangling link, a folder, a private file and a link to standard output. Folders reached through links and `..`, names that aren't UTF-8, odd messages and a low limit on open files.
