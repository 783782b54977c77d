# Reviews

Bugs 2, 5, 6 and 7 below have since been fixed, and a heading that's nearly right now stops the run.

## 2027-01-08, after reserved boards (3f02312)

Tried with the built program, on made-up sound:
- 1,500 random files of orders, with reservations, ties and shelves, against a separate model that tries every sharing. All the picks, sags, `Available` and `Retest` cells matched.
- Some 9,000 boards of 0.3 to 6.1 m at 44.1 to 192 kHz, with bounces, clipping, echoes and reverberation. No clean board that was sorted read over 2% off, and all 2,000 bounces of 0.3 or more at 5 to 149 ms were caught.
- Odd CSV text and figures, a recording cut short, links in and out of the folder, pipes, and a full disk. Nothing panicked.
- 2,000 boards for 2,000 orders, and a recording of half an hour. Each took under 4 s.

Below, the *board* is `2.44 m,89 mm,38 mm,4.13 kg`. A *tap at f* is three sines at f, 2f and 3f, with amplitudes 1, 0.5 and 0.2 and a damping ratio of 0.01, scaled to peak at 0.6. It's recorded at 48 kHz and 16 bits, with no noise. An *echo* is an exact copy, scaled down. The *demo* is the folder that test/demo_yard.py writes.

### Bugs, worst first

**1. A late echo under a fifth is counted as a tap, and sorts a board that was tapped twice.**
- Input: the board, with taps at 1,200 Hz starting at 0.2006 and 1.2006 s. Each has an echo 17% as loud, 300.6 ms later.
- Right: two taps, and a retest. README.md and NOTES.md say that a sound 150 to 500 ms after a tap, peaking under a fifth as loud, isn't counted. SPEC.md needs three taps.
- Seen: `select`, with `4/4` agreeing. Of 300 varied boards with two taps each, echoes of 15% sorted none, 16% sorted 1, 17% sorted 15, 18% sorted 30 and 19% sorted 72.

**2. A no-break space after a heading silently drops that column, so a reserved board goes to another order.**
- Input: the demo, with these orders, and U+00A0 after `reserved`, as pasting from a web page can leave.

      order,count,length,width,thickness,reserved
      a,1,8 ft,3.5 in,1.5 in,
      b,1,8 ft,3.5 in,1.5 in,fir-1

- Right: fir-1 goes to b, by rule 12, or else the run stops. The heading looks right to the clerk. A plain space there is ignored, and so is U+00A0 around any other row's cell.
- Seen: a gets fir-1 and b is unfilled, with exit 0 and no warning. With U+00A0 after `stiffness`, an order for one `select` board of 6 ft gets cedar-1, which is `utility`.
- Less harmful: U+00A0 after a semicolon in `pine-2; fir-1` stops the run, saying that fir-1 isn't in boards.csv.

**3. A 16-bit copy of a 24-bit recording passes for a new one.**
- Input: the board, with taps at 1,025 Hz at 0.2 and 1.2 s. Save that as 24-bit a.wav and as 16-bit a16.wav, and list `a.wav;a16.wav`.
- Right: a retest. NOTES.md says so for a copy with another encoding, and excepts only one that was trimmed or turned down.
- Seen: `stiff`, with `4/4` agreeing, from two real taps. Two boards that list one of such a pair each are both sorted, too.

**4. An early echo under a fifth is counted as a double hit.**
- Input: the board, with taps at 1,025 Hz at 0.2, 1.2 and 2.2 s. Each has an echo 16% as loud, 100 ms later.
- Right: sorted, as it is with an echo of 14%. NOTES.md puts the line at about a fifth, and says that a faint echo isn't a double hit at any delay.
- Seen: three double hits, and a retest. On varied boards, with echoes at 20 to 145 ms, that befell 3% of taps with echoes of 12%, 7% with 14%, and 92% with 16%.

**5. A stray quote in the header can swallow a board.** This takes an unlikely sheet.
- Input: the demo's boards.csv, with `,"` added to the header and to fir-1's row, and `,` to the other rows.
- Right: exit 2. NOTES.md says that a quoted cell with a line break and a whole row's commas stops the run, and SPEC.md that every board appears.
- Seen: a report of four boards, without fir-1, and exit 0. An order can be lost in the same way.

### Known gaps that could hurt, for the owner to decide

README.md or NOTES.md names each of these, and each was seen.
- **Should a heading that's nearly right be warned about?** Extra columns are ignored. So under `reserve`, the board goes to another order, and under `stiffness (GPa)`, an order for 14 gets a board of 6.31. Neither gives a warning.
- **Limp and rotten boards can be sold as `select`.** One of 4.5 GPa, with only a faint first harmonic beside its even ones, read 18.00. A rotten one of 1.6 GPa read 14.58.
- **Echoes can sort a board with no clean tap.** Three taps at 2.5 times full scale, each with an echo of 10% after 300 ms, gave `stiff`, `3/6`. The owner has accepted this limit.
- **Two taps can pass for four.** That happened with an echo of 25% at 200 ms, and a bounce of 40% at 160 ms. So it did with a sound that echoes twice, at 15% after 300 ms and 2% after 600 ms. That needs walls only some 50 m apart, where README.md says that a later echo takes a wall 85 m away.
- **Bad taps can be measured.** Three taps with a bounce at 3 ms sorted a board. So did two taps after the tail of a clipped one. On a board of 0.6 m, so did three that were clipped at 1.3 times the ceiling and then turned down, or at 1.5 times with dither. Each of these still read the true stiffness.
- **An order is filled without a reserved board that's on the retest list or doesn't suit it.** It takes another board, and a later order can go short. The only sign is on standard error, so a saved or printed pick list has none. NOTES.md already asks about this.
- **Clean taps are more often called clipped at 96 and 192 kHz.** It was 9 in 4,000, against README.md's 1 in 5,000, and none in 2,000 at 48 kHz. They cluster on one board, so a retest may not help.

## 2027-01-08, a second look at the same code (0cc7ed9)

The bugs above are still open. Tried with the built program, on made-up sound:
- Boards of 0.6 to 6.1 m, struck by simulated hammers that push for 0.1 to 2 ms, with up to 40 harmonics. None that was sorted read over 3% high.
- Bounces that are softer than the first hit, hiss, motors, beepers, limiters, long reverberation, very quiet taps, and rates of 8 to 384 kHz.
- WAV files with two channels, extra or reordered chunks, or an unfinished header, and 3,000 with damaged headers. Also odd bins and labels. Nothing panicked.
- Up to 2,000 shelf orders competing for 2,000 boards of one size, and 4,900 taps on one board. Each took under 10 s.

The *board* and a *tap at f* are as above. *Three taps* start at 0.2, 1.2 and 2.2 s. *Varied boards* are 1.22 to 3.66 m long, with sound at 3,800 to 5,800 m/s.

### Bugs, worst first

**6. A long board of ordinary wood is never sorted, though it's cleanly hit with the demo's own hammer.**
- Input: a 16 ft board of 10 GPa from the project's simulator, and then `tmp/main tmp/long`.

      PYTHONPATH=test python3 -c 'import demo_yard as d, pathlib
      d.BOARDS = [("long", 4.88, 500, 10, [d.FIRM] * 5)]
      d.write_yard(pathlib.Path("tmp/long"))'

- Right: `standard`, at 10 GPa and 458 Hz. The first three harmonics are all there and in tune, with no bending, echo or muffling. SPEC.md has the overtones identify the vibration, and none of README.md's known limits covers this.
- Seen: five unclear taps, and a retest that says to use "a hard hammer". That advice is backward: a harder one that pushes for 0.2 ms fails too, and a softer one of 0.6 ms sorts the board. The demo's pushes for 0.4 ms.
- At 500 kg/m³, every tap was unclear for 6 GPa from 3.66 m up, 8 GPa from 4.27 m, 10 GPa from 4.88 m, and 12 GPa at 6.1 m. A separate model, with a damping ratio of 0.01, needed a harder hammer to show it. At 0.2 ms, 8 of 30 boards of 4.88 m were retested, and at 0.4 ms none.

**7. A bounce that's duller than the first hit is missed, so double hits sort a board.**
- Input: the board, with three taps at 1,025 Hz, each convolved with a half sine of 0.5 ms for the hammer's push. Each has a bounce 15 ms later, which is the same tap convolved with a half sine of 1 ms. The hits are scaled to peak at 0.6, and the bounces at 0.18.
- Right: three double hits, and a retest, by rule 4. The bounce is 30% of the hit, well over NOTES.md's fifth. README.md excuses only a bounce within about 4 ms, or one on a very long board.
- Seen: `stiff`, `3/3`, with no double hits. It read 12.61 GPa, against a true 12.52.
- Of 600 such bounces on varied boards, at 6 to 30 ms, 249 were measured at 30% of the hit, 97 at 40% and 24 at 50%. At 30%, it was 86 for a push of 0.75 ms, and none for 0.5 ms.

**8. A faint, steady whine near the board's pitch turns clean taps into double hits.**
- Input: the board, with three taps at 1,025 Hz. From the start of the recording, add steady sines at 1,010, 2,020 and 3,030 Hz, with amplitudes of 0.003, 0.0015 and 0.001. The loudest is 1/200 of a tap.
- Right: `stiff`, `3/3`, as it is without the whine. Nothing was hit twice, and NOTES.md says that steady tones are ignored.
- Seen: three double hits, and a retest. On varied boards, with such a whine up to 6% above the pitch, that befell 57 of 1,000 taps, and none without it. A lone sine did no harm.

### Gaps that could hurt, for the owner to decide

Each was seen. README.md or NOTES.md names or implies the first three.
- **A room's reverberation can be counted as taps, and sort a board that was tapped twice.** Two taps at 1,025 Hz were each given 2,000 random echoes, starting at about 1% and fading by 60 dB over 2 s, with hiss of 0.0003. Of 300 such rooms, 55 showed extra taps and 4 sorted the board. README.md says that a late echo takes a wall 85 m away, but a shed that rings for 2 s will do.
- **A limiter hides an overload.** Three taps at four times the ceiling, rounded off by tanh to peak at 0.89, sorted the board with none clipped. It read the true stiffness.
- **One tap that's pasted three times into a recording sorts a board.** Only whole recordings are compared.
- **Should taps far fainter than the rest count?** They may be from the next bench. Two taps at 750 Hz, which is 6.7 GPa, and then three at 1,200 Hz and 2% as loud, gave `select`, `3/5`.
- **Sound past the length in a WAV's header is dropped without a word.** Two files that were joined by `cat`, with three taps at 1,200 Hz and then three at 1,000 Hz, gave `select`, `3/3`. A file whose data size was left at 0, as when a recorder dies, has no taps. Two different such files are each called "the same recording".
- **Labels that look the same can be different boards.** `A1` with and without an invisible U+200E after it printed as two rows of `A1`, one `stiff` and one `utility`. So did the two Unicode spellings of `café`.
