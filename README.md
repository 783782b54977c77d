# Lumber Tap Test

Sorts boards by stiffness, from the sound of hammer taps on their ends. It isolates each ring, fits decaying sine waves to it by Prony's method, and identifies the lengthwise vibration by its overtones. The stiffness is then density × (2 × length × frequency)². That's for sorting in the shop: it isn't a structural grade, and isn't corrected for moisture.

## Try it

    stet build                           # writes the command to tmp/main
    python3 test/demo_yard.py tmp/demo   # makes up five boards and their recordings
    tmp/main tmp/demo

prints

    SORTED, stiffest first
    Board    Bin         GPa  Uncertainty  Spread    Hz  kg/m3  Agree  Clipped  Double  Unclear
    fir-1    select    15.61  15.14-16.08    0.0%  1101    540    4/4        0       0        0
    fir-2    stiff     14.19  13.75-14.62    0.0%   721    510    3/4        0       1        0
    pine-1   standard   9.39    9.10-9.68    0.0%   749    450    4/5        1       0        0
    cedar-1  utility    6.51    6.31-6.71    0.0%  1177    351    3/3        0       0        0

    RETEST
    Board   Taps  Clipped  Double  Unclear  Why
    pine-2     4        1       1        0  fewer than three clean taps

    5 boards: 4 sorted, 1 to retest
    20 taps: 16 measured, 2 clipped, 2 double hits, 0 unclear

`GPa` is the median of the taps that agree, and `Spread` is how far the highest of them is above the lowest. `Uncertainty` adds 3% at each end for the tape and the scale. That of fir-2 straddles 14 GPa, so it goes in the lower bin. An `Unclear` tap has no lengthwise vibration that could be identified.

The bins are `select` from 14 GPa, `stiff` from 11, `standard` from 8, and `utility` for the rest. To replace the first three:

    tmp/main tmp/demo --bin boat=13 --bin shelf=9

## Your own boards

Pull rotten boards before tapping, since one can pass for a stiff board.

Rest each board on two soft supports, put a microphone near one end, and tap the other end five or six times, about a second apart. Record WAV at 44.1 kHz or more, as 16, 24 or 32-bit PCM or 32-bit floats. Don't edit the recordings: trimming or resampling can hide a clipped tap, a double hit or a copy.

**Switch the recorder's low-cut filter off.** It may be called a high-pass, wind or rumble filter. If it has to be on, choose its lowest cutoff, at most 150 Hz, and its gentlest slope, at most 12 dB an octave. If single taps keep being counted as double hits, check that switch, and try a harder hammer.

Put the recordings in a folder with a `boards.csv`:

    board,length,width,thickness,weight,recordings
    A1,8 ft,3.5 in,1.5 in,9.4 lb,a1.wav
    A2,2.4 m,140 mm,19 mm,3.1 kg,a2.wav;a2-again.wav

Give measured sizes, not nominal ones, in mm, cm, m, in or ft, and weights in g, kg or lb.

## Picking for orders

    tmp/main tmp/demo --orders tmp/demo/orders.csv

The orders are read as the sheet is, with the same units:

    order,count,length,width,thickness,stiffness,span,load
    bench,1,10 ft,3.5 in,1.5 in,,900 mm,50 kg
    mast,1,8 ft,3.5 in,1.5 in,select,,
    oars,2,8 ft,3.5 in,1.5 in,9.5 GPa,,

The last three columns may be blank or absent. `stiffness` is one of this run's bins, meaning its floor, or a figure in GPa with at most two decimals. `span` and `load` come together, and the span can't exceed the length.

Extra columns, such as `phone`, are ignored. But one whose heading contains `stif`, `span`, `load` or `reserv`, in any case, stops the run, since it may be a slip for the real column.

The usual report is followed by

    PICKED
    Order  Board   Bin        Sure  Sag
    bench  pine-1  standard   9.10  1.3
    mast   fir-1   select    15.14    -

    UNFILLED
    Order  Wanted  Available  Retest
    oars        2          0  pine-2

    3 orders: 2 filled, 1 unfilled

`Sure` is the low end of the board's uncertainty. A sorted board suits an order if:
- It's 0 to 300 mm longer, and within 2 mm in width and in thickness, once each size is rounded to whole millimeters, halves up. On either sheet, the smaller of width and thickness is the thickness.
- Its sure stiffness is at least the order's.
- No other order has reserved it, as below.
- Its sag is at most span/600. That's 5 × 9.81 × load × span³ / (32 × sure stiffness × width × thickness³), with the board's own measurements, as for an evenly spread load. `Sag` is in millimeters, rounded up.

Boards are sold whole, and an order gets its full count or nothing. Going down the file, an order is filled if some sharing of the boards fills both it and every earlier filled order. The filled orders then choose in turn, by highest sure stiffness and then in the sheet's order, skipping any board that would leave a later filled order short.

`Available` is the most boards that an order could have had, with the earlier filled ones still filled. `Retest` names the right-sized boards on the retest list, even untapped ones. Picking among 2,000 boards for 200 orders adds about a second.

### Keeping the boards that a customer has chosen

Add a `reserved` column, with the boards' labels separated by semicolons. It may be blank or absent, and spaces around a label and empty items are ignored.

    order,count,length,width,thickness,stiffness,reserved
    table,3,8 ft,5.5 in,0.75 in,stiff,A7;B2

An order gets the boards that it reserves, even if stiffer ones are free. They're part of its count and of its `Available`, and the rest are chosen as above, so `table` gets A7, B2 and one more. `PICKED` lists an order's boards by highest sure stiffness, reserved or not.

A reserved board suits no other order, earlier or later, even if its own order is unfilled. A label that isn't in `boards.csv`, in the same case, stops the run.

An order can't have a reserved board that's on the retest list, doesn't suit it, or is reserved by another order too. If it reserves more than its count, it gets the stiffest of them. The board that's left out goes to nobody, and the order is still filled if other boards will do. So look for a warning on standard error, after the report:

    taptest: warning: table can't have its reserved board B2: it's on the retest list

## Exit codes

The exit code is 0 when the report is printed, even with boards to retest, orders unfilled or warnings, 2 if the command line, the sheet or the orders can't be read, and 3 if the report can't be written.

## What's checked

The proofs start from the rows that were read from the sheet, and from what each tap was read as: a frequency, clipped, a double hit or unclear. They end at the rows of the report, before those are laid out as text, and cover the runs that finish.

**Proved**
- Each label on those rows gets exactly one row of the report, in the sorted table with its bin's name or on the retest list. A run that sorts a folder and exits with 0 has printed all the text that was laid out for the sheet's boards. That the text has every row is only tested.
- A board is judged on the taps of the files that its own row names, with its own measurements, and by the bins of the command line or else the usual ones.
- A board is sorted exactly when all of these hold:
  - Three of its measured taps agree within 2%, and the taps that agree span no more than 10%.
  - No tap that agrees is within 6% of four or nine times as stiff as another tap.
  - Its row is valid and has a label of its own, and its density is that of wood.
  - Its recordings were all read, and none was found to be listed twice.
- Taps that were marked as clipped or as double hits have no say, and every tap that was found is counted once, as what it was marked.
- A board's estimate holds the number of its taps that agree, and their lowest, median and highest. The uncertainty reaches 3% past those ends.
- A board's bin never starts above what any three agreeing taps show, less 3%. It gets the best bin that meets that rule, so one that straddles two goes in the lower.
- For boards of 0.1 to 30 m, a tap's stiffness follows the formula above to the nearest megapascal, given the density.

For orders, the proofs cover the picking itself, and end at which order each board goes to. Reading the orders, handing them and the boards to the picking, and printing what it picked are only tested. So is refusing a heading that's nearly right. One that's further off, such as `GPa`, is ignored without a warning, and the rules below then don't protect those orders.
- The boards on offer are just the sorted ones, each once, with its own row's size and its sure stiffness.
- A board goes to at most one order, and suits it in size, stiffness and sag, by the rules above. No order gets a board whose lowest agreeing tap, less 3%, is under the stiffness that it asked for.
- A board that's reserved for one order never goes to another, even if its own is unfilled.
- An order gets its own reserved boards before any others, provided that they're sorted, suit it, and aren't reserved by another order too.
- An order gets exactly its count or nothing.
- An order is unfilled only if no sharing of the boards fills it along with the earlier filled ones. No sharing may give an order a board that another reserves.

Two things are also proved about the sound. A pitch is refused if the fit found either of these, to within 3%:
- Tones at both 1/2 and 3/2 of it, however faint, with damping ratios from 0.001 to 0.025.
- One tone at 1/3, 1/2, 3/2 or 5/2 of it, with at least 1% of the ring's energy and a damping ratio from 0.001 to 0.08. At 1/3 and 1/2 that covers thuds too, with any ratio under 1.

A tone that's damped less is taken for a hum, and ignored. Finding the tones, measuring their damping and energy, and counting a tap as unclear once its pitch is refused are only tested. So is letting a fainter lone tone pass.

**Only tested**
- Finding the taps, marking the bad ones, Prony's fit, and the rest of telling the vibration from its overtones.
- That a recorder's steady offset changes no reading, that a low-cut filter or a faint echo doesn't make a double hit, and that a late echo isn't a tap.
- Reading the command line and the CSV and WAV files, checking a row's cells, and working out the density.
- That a run with a readable sheet goes on to print a report, and the floors of the usual bins.
- Recognizing a copy of a recording. Its samples have to be the same, so a 16-bit copy of a 24-bit recording passes for a new one.
- Noticing that a recording is listed again, where the other row has a repeated label or also names a file that can't be read.
- Which suitable boards an order chooses after its reserved ones, and the `Available` figure. Both are compared with a model that tries every sharing.
- The boards named under `Retest`.
- Turning a bin's name into an order's stiffness, refusing a reserved label that isn't on the sheet, and the warnings.
- Putting the numbers in the report's cells and totals, and ordering and laying out its rows.

**Checked at run time**
- A tap's stiffness is from 1 MPa to 1,000 GPa. The limits on density and speed should keep it there, and the run stops if they don't.
- A sorted board's sag isn't divided by 0. The checks on its row and those same limits should ensure that.

The tests use made-up sound, including boards simulated as masses and springs, whose stiffness is recovered within 0.5% for the demo, and within 1% for lengths up to 6.1 m under hammers that push for 0.2 to 0.6 ms. **No recording of a real board has been tried.**

**Known limits**
- A bounce within about 4 ms of the first hit can merge with it, and the two are then measured as one tap. On a board of over 4.5 m and under 2,800 m/s, that can happen until about 7 ms.
- From 6 ms on, a bounce that peaks at 30% of its hit and pushes twice as long is missed about 4 times in 1,000 with no low-cut filter, and up to once in 100 for the worst kind of made-up ring. Some of those are discarded as unclear, and the rest are measured. Louder or sharper ones were missed about once in 1,000.
- Of clean taps that push for 0.2 to 0.6 ms, on boards of 1.2 to 6.1 m, about 2 in 1,000 weren't measured. On wood of under 3,000 m/s, about 7 in 1,000 were lost or read over 1% off.
- A low-cut filter adds a slow swing to each hit. Where that can't be told from a bounce, the tap is discarded. These figures are for made-up sound behind one or two poles at 20 to 150 Hz:
  - Of clean taps that push for 0.2 to 0.6 ms, on boards of 1.2 to 6.1 m that ring at 400 Hz or more, about 1 in 1,000 was counted as a double hit and 7 as unclear. Under 400 Hz, it was 1% and 3%.
  - Softer hammers fare worse. Double hits were 1% of the taps that push for 0.6 to 1 ms, 7% at 1 to 1.5 ms, and about a quarter at 1.5 to 2.6 ms. They were also 1% of taps with an early echo of 2 to 8%, and 3% of those with a thud.
  - Of the dull bounces of 30% above, 1.2% were measured, and 2% behind two poles at over 100 Hz. Louder or sharper ones were measured about 3 times in 1,000.
  - Of bounces within 4 ms of the hit, 32% were measured. So were 37% of taps that were clipped at under 1.5 times the ceiling, on boards over 3.66 m behind two poles at over 100 Hz.
  - The filter weakens the faint, low tones that give away a limp or rotten board, as below.
  - Higher cutoffs aren't allowed for. Two poles at 200 Hz made double hits of 14% of clean taps. Steeper filters haven't been tried.
- A hammer that pushes for most of a cycle, or longer, can leave too few harmonics to identify the vibration. So on boards of 0.5 to 1.2 m, up to a sixth of such taps were unclear. Use a harder hammer on those.
- A first hit of up to about a third of the second is occasionally missed, about once in 1,000 at 0.3 of it.
- A recording that starts partway through a ring gives a measured tap, even if the part that's missing was clipped or a double hit. Hiss that begins after digital silence counts as an unclear tap.
- A clean tap with many loud tones can be counted as a double hit. In made-up sound that was up to 0.5% of them, and about a tenth for wood under 2,000 m/s.
- A tap that mostly bends the board is usually unclear, but is sometimes misread, mostly too low. So strike the end squarely.
- **A limp board that leaves only one faint trace can pass.** If the supports muffle a board's first, third and fifth harmonics until at most one is left, with under 1% of the ring's energy, it sounds like a board four times as stiff, and can be sorted as one. That takes a board of under 3,500 m/s, which is about 6 GPa at 480 kg/m³. Likewise, one with only every third harmonic and one such trace can pass for nine times as stiff. A sharp tap makes that likelier, since it leaves the lowest harmonics faint to begin with. So keep the supports soft, and away from the points a quarter of the way along, where they'd spare the second harmonic and damp the first.
- A fundamental that dies before the fit can find it is missed, even with over 1% of the energy. Of 200 made-up limp or rotten boards with all but every second or third harmonic damped, none was sorted at an overtone at damping ratios of 0.02 to 0.16. At 0.16 to 0.3, one was, and at 0.3 to 0.6, 51 were.
- A rotten board, of under 1,940 m/s, can pass for nine times as stiff if its first harmonic has under 1% of the ring's energy and its second is lost.
- A bright ring with no trace of a lower vibration is trusted, so that sharp taps can sort a board. But a limp board whose other harmonics are all muffled, or lost in hiss, sounds just the same. On made-up boards with bad supports and sharp taps, that trust takes the overtone readings from 8.5% to 8.8%, and on rotten ones from 22% to 24%.
- Bending makes a good tap unclear if it puts one tone with 1% of the ring's energy, or two fainter ones, on the halves or thirds of the pitch. Made-up boards were given all of a beam's bending tones. With each up to 0.3% of the fundamental's amplitude, about 1.5% of taps were unclear. With each up to 3%, it was 5%, and another 4% were counted as double hits. With each up to a sixth, it was 16% and 9%. A board bends at the same pitches each time, so a retest may not help.
- An early echo can pass for such tones too. One at 12% of the tap and within 10 ms made about 5% of taps unclear, and 3% double hits. One at 3% and within 15 ms cost about one tap in 400. Sharp taps, with their many harmonics, fare worse: within 15 ms, an echo of 3% made up to a tenth of them unclear, and one of 12% up to a quarter.
- A sound that starts 150 to 500 ms after a tap of any kind, and peaks under about a fifth as loud, is taken for its echo and isn't counted, even if it was a soft tap. An echo that's later or louder can be counted as another tap, and so help to sort the board. The fifth is rough: from about 16% a late echo can count as a tap, and from about 12% an early one as a double hit. A clipped tap is only as loud as it was recorded, so its echo reaches a fifth more easily.
- Reverberation, repeated echoes, pasted taps and faint taps from the next bench can sort a board.
- A whine near the pitch may give double hits.
- Clipping that's followed by a high-pass filter shows only if enough samples were cut. Over varied made-up rings with faint noise and cutoffs up to 100 Hz, it was caught in 97% of taps that peaked at twice the ceiling or more, 88% at 1.5 times, 65% at 1.25 times and 25% at 1.1 times. With cutoffs up to 150 Hz, it was 97% from twice the ceiling, 95% from 1.5 to 2 times and 74% from 1.1 to 1.5 times. Loud hiss that's added after the clipping hides more, and nothing looks for clipping that was then resampled or compressed. After resampling, about a third of taps at two to four times the ceiling were measured, though none with a pitch over 1.5% too high. So leave the recorder some headroom. About one clean tap in 5,000 was wrongly counted as clipped, and at 192 kHz about 4 in 1,000.
- A limiter hides clipping.
- Sound past a WAV's stated length is dropped.
- Labels that only look alike are different boards.
