# Lumber Tap Test

This command helps a lumberyard find its stiffest boards, for customers who build shelves and boats. The clerk measures and weighs each board, and records a few hammer taps on its end. The command then puts every board in a bin or on a list to retest, and can pick boards for customers' orders.

A stiff board rings higher than a limp one of the same size and weight. The command fits decaying sine waves to each ring by Prony's method, and identifies the lengthwise vibration by its overtones. The stiffness is then density × (2 × length × frequency)², and is printed in gigapascals (GPa).

That figure is for sorting in the shop. It isn't a structural grade, and isn't corrected for moisture. **No recording of a real board has been tried,** so read the [known limits](#known-limits) before you sell by it.

## Try it

You need Stet and Python 3. These commands build the program as tmp/main, make up five boards with their recordings, and sort them.

    stet build
    python3 test/demo_yard.py tmp/demo
    tmp/main tmp/demo

The last one prints this report.

    SORTED, stiffest first
    Board    Bin         GPa  Uncertainty  Spread    Hz  kg/m3  Agree  Clipped  Double  Unclear
    fir-1    select    15.61  15.14-16.08    0.0%  1101    540    4/4        0       0        0
    fir-2    stiff     14.19  13.75-14.62    0.0%   721    510    3/4        0       1        0
    pine-1   standard   9.39    9.10-9.68    0.0%   749    450    4/5        1       0        0
    cedar-1  utility    6.51    6.31-6.71    0.0%  1177    351    3/3        0       0        0

    RETEST
    Board   Taps  Clipped  Double  Unclear  Why
    pine-2     4        1       1        0  fewer than three clean taps

    5 boards: 4 sorted, 1 to retest
    20 taps: 16 measured, 2 clipped, 2 double hits, 0 unclear

- `GPa` is the median of the taps that agree, and `Spread` is how far the highest of them is above the lowest.
- `Uncertainty` adds 3% at each end of those taps, for the tape and the scale. That of fir-2 straddles 14 GPa, so it goes in the lower bin.
- `Hz` is the board's pitch, and `kg/m3` is its density.
- `Agree` says how many of the board's taps agree. It takes three to sort a board.
- The last three columns count the taps that were discarded. A `Clipped` tap was too loud for the recorder, a `Double` one hit twice, and an `Unclear` one has no lengthwise vibration that could be identified.

The bins are `select` from 14 GPa, `stiff` from 11, `standard` from 8, and `utility` for the rest. You can replace the first three with your own.

    tmp/main tmp/demo --bin boat=13 --bin shelf=9

## Sorting your own boards

1. Pull any rotten boards, since one can pass for a stiff board.
2. Set the recorder to WAV at 44.1 kHz or more, as 16, 24 or 32-bit PCM or 32-bit floats. Set its level so that the loudest tap stays well under full scale.
3. **Switch off its limiter and its low-cut filter.** The filter may be called a high-pass, wind or rumble filter. If it has to be on, choose its lowest cutoff, at most 150 Hz, and its gentlest slope, at most 12 dB an octave.
4. Rest each board on two soft supports, and put the microphone near one end. Tap the other end squarely with a hard hammer, five or six times and about a second apart.
5. Put the recordings in a folder, without editing them. Add a sheet named `boards.csv`, like the one below.
6. Run `tmp/main` with the folder's name. The `Why` column says what's wrong with each board that has to be retested.

The sheet has a row for each board, and semicolons separate a board's recordings.

    board,length,width,thickness,weight,recordings
    A1,8 ft,3.5 in,1.5 in,9.4 lb,a1.wav
    A2,2.4 m,140 mm,19 mm,3.1 kg,a2.wav;a2-again.wav

Give measured sizes, not nominal ones, in mm, cm, m, in or ft, and weights in g, kg or lb.

## Picking for orders

To pick boards as well as sort them, name a file of orders.

    tmp/main tmp/demo --orders tmp/demo/orders.csv

That file is read as the sheet is, with the same units. The demo has these three orders.

    order,count,length,width,thickness,stiffness,span,load
    bench,1,10 ft,3.5 in,1.5 in,,900 mm,50 kg
    mast,1,8 ft,3.5 in,1.5 in,select,,
    oars,2,8 ft,3.5 in,1.5 in,9.5 GPa,,

The last three columns may be blank or absent. `stiffness` is one of this run's bins, meaning its floor, or a figure in GPa with at most two decimals. `span` and `load` come together, and the span can't exceed the length.

Extra columns, such as `phone`, are ignored. But one whose heading contains `stif`, `span`, `load` or `reserv`, in any case, stops the run, since it may be a slip for the real column.

The usual report is followed by this pick list.

    PICKED
    Order  Board   Bin        Sure  Sag
    bench  pine-1  standard   9.10  1.3
    mast   fir-1   select    15.14    -

    UNFILLED
    Order  Wanted  Available  Retest
    oars        2          0  pine-2

    3 orders: 2 filled, 1 unfilled

`Sure` is the low end of the board's uncertainty. A sorted board suits an order if all of these hold:
- It's 0 to 300 mm longer, and within 2 mm in width and in thickness, once each size is rounded to whole millimeters, halves up. On either sheet, the smaller of width and thickness is the thickness.
- Its sure stiffness is at least the order's.
- No other order has reserved it, as below.
- Its sag is at most span/600. That's 5 × 9.81 × load × span³ / (32 × sure stiffness × width × thickness³), with the board's own measurements, as for an evenly spread load. `Sag` is in millimeters, rounded up.

Boards are sold whole, and an order gets its full count or nothing. Going down the file, an order is filled if some sharing of the boards fills both it and every earlier filled order. The filled orders then choose in turn, by highest sure stiffness and then in the sheet's order, skipping any board that would leave a later filled order short.

`Available` is the most boards that an order could have had, with the earlier filled ones still filled. `Retest` names the right-sized boards on the retest list, even untapped ones. Picking among 2,000 boards for 200 orders adds about a second.

### Keeping the boards that a customer has chosen

Add a `reserved` column, with the boards' labels separated by semicolons. It may be blank or absent, and spaces around a label and empty items are ignored.

    order,count,length,width,thickness,stiffness,reserved
    table,3,8 ft,5.5 in,0.75 in,stiff,A7;B2

An order gets the boards that it reserves, even if stiffer ones are free. They're part of its count and of its `Available`, and the rest are chosen as above, so `table` gets A7, B2 and one more. `PICKED` lists an order's boards by highest sure stiffness, reserved or not.

A reserved board suits no other order, earlier or later, even if its own order is unfilled. A label that isn't in `boards.csv`, in the same case, stops the run.

An order can't have a reserved board that's on the retest list, doesn't suit it, or is reserved by another order too. If it reserves more than its count, it gets the stiffest of them. The board that's left out goes to nobody, and the order is still filled if other boards will do. So look for a warning on standard error, after the report:

    taptest: warning: table can't have its reserved board B2: it's on the retest list

## Exit codes

The exit code is 0 when the report is printed, even if there are boards to retest, unfilled orders or warnings. It's 2 if the command line, the sheet or the orders can't be read, and 3 if the report can't be written.

## What's proved and what's only tested

A proof covers every input, and a test covers only those that it tries. The main rules for sorting and picking boards are proved, as far as this section says. Nearly all of the work on the sound is only tested, and so are reading the files and printing the tables.

### Proved about sorting

The proofs start from the rows that were read from the sheet, and from what each tap was read as: a frequency, clipped, a double hit or unclear. They end at the rows of the report, before those are laid out as text, and cover the runs that finish.
- Each label on those rows gets exactly one row of the report, in the sorted table with its bin's name or on the retest list. A run that sorts a folder and exits with 0 has printed all the text that was laid out for the sheet's boards. That the text has every row is only tested.
- A board is judged on the taps of the files that its own row names, with its own measurements, and by the bins of the command line or else the usual ones.
- A board is sorted exactly when all of these hold:
  - Three of its measured taps agree within 2%, and the taps that agree span no more than 10%.
  - No tap that agrees is within 6% of four or nine times as stiff as another tap.
  - Its row is valid and has a label of its own, and its density is that of wood.
  - Its recordings were all read, and none was found to be listed twice.
- Taps that were marked as clipped or as double hits have no say, and every tap that was found is counted once, as what it was marked.
- A board's estimate holds the number of its taps that agree, and their lowest, median and highest. The uncertainty reaches 3% past those ends.
- A board's bin never starts above what any three agreeing taps show, less 3%. It gets the best bin that meets that rule, so one that straddles two goes in the lower.
- For boards of 0.1 to 30 m, a tap's stiffness follows the formula above to the nearest megapascal, given the density.

### Proved about orders

The proofs cover the picking itself, and end at which order each board goes to. Reading the orders, handing them and the boards to the picking, and printing what it picked are only tested. So is refusing a heading that's nearly right. One that's further off, such as `GPa`, is ignored without a warning, and the rules below then don't protect those orders.
- The boards on offer are just the sorted ones, each once, with its own row's size and its sure stiffness.
- A board goes to at most one order, and suits it in size, stiffness and sag, by the rules above. No order gets a board whose lowest agreeing tap, less 3%, is under the stiffness that it asked for.
- A board that's reserved for one order never goes to another, even if its own is unfilled.
- An order gets its own reserved boards before any others, provided that they're sorted, suit it, and aren't reserved by another order too.
- An order gets exactly its count or nothing.
- An order is unfilled only if no sharing of the boards fills it along with the earlier filled ones. No sharing may give an order a board that another reserves.

### Proved about the sound

A damping ratio says how quickly a tone dies, and is about 0.01 for wood. A pitch is refused if the fit found either of these, to within 3%:
- Tones at both 1/2 and 3/2 of it, however faint, with damping ratios from 0.001 to 0.025.
- One tone at 1/3, 1/2, 3/2 or 5/2 of it, with at least 1% of the ring's energy and a damping ratio from 0.001 to 0.08. At 1/3 and 1/2 that covers thuds too, with any ratio under 1.

A tone that's damped less is taken for a hum, and ignored. Finding the tones, measuring their damping and energy, and counting a tap as unclear once its pitch is refused are only tested. So is letting a fainter lone tone pass.

### Only tested

Tests alone cover these jobs:
- Finding the taps, marking the bad ones, Prony's fit, and the rest of telling the vibration from its overtones.
- Ignoring a recorder's steady offset, and not taking a low-cut filter or a faint echo for a double hit, or a late echo for a tap.
- Reading the command line and the CSV and WAV files, checking a row's cells, and working out the density.
- Going on to print a report whenever the sheet can be read, and setting the floors of the usual bins.
- Recognizing a copy of a recording. Its samples have to be the same, so a 16-bit copy of a 24-bit recording passes for a new one.
- Noticing that a recording is listed again, where the other row has a repeated label or also names a file that can't be read.
- Choosing among the suitable boards after an order's reserved ones, and working out `Available`. Both are compared with a model that tries every sharing.
- Naming the boards under `Retest`.
- Turning a bin's name into an order's stiffness, refusing a reserved label that isn't on the sheet, and the warnings.
- Putting the numbers in the report's cells and totals, and ordering and laying out its rows.

The tests use made-up sound, including boards simulated as masses and springs, whose stiffness is recovered within 0.5% for the demo, and within 1% for lengths up to 6.1 m under hammers that push for 0.2 to 0.6 ms.

### Checked as the program runs

- A tap's stiffness is from 1 MPa to 1,000 GPa. The limits on density and speed should keep it there, and the run stops if they don't.
- A sorted board's sag isn't divided by 0. The checks on its row and those same limits should ensure that.

## Known limits

All of these figures come from made-up sound. The first three groups can get a board sold as stiffer than it is, or on too little evidence. The last mostly costs a retest.

### A limp or rotten board can pass for a stiff one

If the supports muffle all but every second or third harmonic, a board sounds four or nine times as stiff as it is. That takes wood in which sound runs at under 3,500 m/s, which is about 6 GPa at 480 kg/m³.

**Pull rotten boards before tapping. Keep the supports soft, and away from the points a quarter of the way along,** where they'd spare the second harmonic and damp the first. If a board seems too good for its wood, move the supports and tap it again.

- A limp board can pass if at most one of the muffled harmonics is left, with under 1% of the ring's energy. So can a rotten one, of under 1,940 m/s, if its first harmonic has under 1% and its second is lost.
- A fundamental that dies before the fit can find it is missed, even with over 1% of the energy. Of 200 limp or rotten boards with all but every second or third harmonic damped, none was sorted at an overtone at damping ratios of 0.02 to 0.16. At 0.16 to 0.3, one was, and at 0.3 to 0.6, 51 were.
- A sharp tap leaves the lowest harmonics faint to begin with, and its bright ring is trusted if it has no trace of a lower vibration. With bad supports and sharp taps, 8.8% of readings were overtones, and on rotten boards 24% were.
- A low-cut filter weakens the faint, low tones that would give such a board away.

### Other sounds can count as a board's taps

**Tap one board at a time, in a quiet place that doesn't echo, and don't edit or join recordings. Check that the report counts as many taps as you made,** and that no label seems to appear twice.

- A sound that starts 150 to 500 ms after a tap, and peaks under about a fifth as loud, is ignored as its echo, even if it was a soft tap. That fifth is rough: from about 16%, an echo can count as a tap and help to sort the board. So can a later one. A clipped tap is only as loud as it was recorded, so its echo gets there more easily.
- Reverberation and repeated echoes can sort a board that was tapped only twice, even in a shed. Of 300 rooms that rang for 2 s, 55 gave extra taps and 4 sorted the board.
- Faint taps from the next bench can sort a board by the other board's pitch, even at 2% as loud as its own.
- One tap that's pasted three times into a recording can sort a board. A copy of a whole recording is caught only if its samples are the same.
- Sound past the length that a WAV file states is dropped without a warning, so taps that would have disagreed can be lost.
- Labels that only look alike are different boards, as when one has an invisible character. Their rows can be in different bins, and be mistaken for each other.

### A clipped tap or a double hit can be measured

Such a tap usually still gives about the right pitch, but it counts toward the three that have to agree.

**Leave the recorder some headroom, with its limiter and low-cut filter off, and start it before the first tap. If you hear the hammer bounce, record the board again.**

- A limiter hides clipping. So can resampling, compression, or loud hiss that's added afterward. After resampling, about a third of taps at two to four times the ceiling were measured, though none with a pitch over 1.5% too high.
- A low-cut filter hides light clipping. With cutoffs up to 150 Hz, clipping was caught in 97% of taps from twice the ceiling, but in 74% at 1.1 to 1.5 times. On boards over 3.66 m behind two poles (12 dB an octave) at over 100 Hz, 37% of those lightly clipped taps were measured.
- A bounce within about 4 ms can merge with the first hit, or within 7 ms on a board of over 4.5 m and under 2,800 m/s. About half of the bounces within 4 ms were measured, and 32% behind a low-cut filter.
- From 6 ms on, a dull bounce that peaks at 30% of its hit and pushes twice as long is missed about 4 times in 1,000. Behind a low-cut filter, 1.2% were measured.
- A light hit just before a firm one is missed about once in 1,000, if it's 30% as loud.
- A recording that starts partway through a ring gives a measured tap, even if the part that's missing was clipped or a double hit.

### Good taps can be discarded

With a hard hammer, which pushes for 0.2 to 0.6 ms, about 2 clean taps in 1,000 weren't measured on boards of 1.2 to 6.1 m. On wood of under 3,000 m/s, about 7 in 1,000 were lost or read over 1% off. If a board keeps coming back to be retested, try these.

- **Switch the low-cut filter off.** It adds a slow swing to each hit, which can pass for a bounce. With cutoffs up to 150 Hz, about 8 clean taps in 1,000 were discarded, and 4% on boards that ring under 400 Hz. Two poles at 200 Hz made double hits of 14%. Steeper filters haven't been tried.
- **Use a harder hammer.** One that pushes for most of a cycle leaves too few harmonics, so up to a sixth of such taps were unclear on boards of 0.5 to 1.2 m. Behind a low-cut filter, about a quarter of taps that push for 1.5 to 2.6 ms were counted as double hits.
- **Strike the end squarely.** A tap that mostly bends the board is usually unclear, but is sometimes misread, mostly too low. With each bending tone at up to 3% of the fundamental's amplitude, 5% of taps were unclear and 4% were counted as double hits. A board bends at the same pitches each time, so a retest may not help.
- **Move away from walls and hard floors.** From about 12% as loud as its tap, an early echo can count as a double hit. One of 12% within 10 ms also made about 5% of taps unclear, and sharp taps fare worse, at up to a quarter.
- **Stop any motor nearby.** A steady whine near the board's pitch may give double hits. A faint one did so for about 6% of taps.
- **Record at 44.1 or 48 kHz.** About one clean tap in 5,000 is called clipped, but at 192 kHz it's about 4 in 1,000.
- **Tap a few more times.** Up to 0.5% of clean taps with many loud tones were counted as double hits, and about a tenth on wood of under 2,000 m/s. Hiss that begins after digital silence also counts as an unclear tap, which does no harm.

## Working on the program

SPEC.md is the owner's brief, and NOTES.md has the rules that a change has to keep. A change has to pass both of these commands.

    stet prove --thorough
    stet test --thorough --scripts

The modules are in src/, and main.stet calls them in this order:
1. `sheet` and `orders` read the two CSV files.
2. `yard` reads each board's recordings, and `ring` gives a reading for each tap. For that, `taps` finds the taps, `thinning` and `prony` fit their tones, `bounce` looks for a hidden second hit, and `lengthwise` picks out the pitch.
3. `verdict` turns the readings into a bin or a reason to retest, which goes in the board's `Outcome`.
4. `picking` shares the sorted boards among the orders.
5. `report`, `pick_list` and `warnings` write the text.

A module's tests are beside it. Those that run the whole command are in src/main.tests and src/end_to_end/, and the scripts in test/ try the built program. The tests get their sounds from synthetic.tests, their random boards from benches.tests, and their judged boards from studs.tests.
