# Notes

## Rules that must always hold
1. Every board appears once, in a bin or on the retest list, and every order is picked or unfilled. Otherwise the run stops.
2. A board is sorted only when at least three of its taps agree.
3. No board is sold as stiffer than any three agreeing taps say it is, and one whose uncertainty straddles two bins goes in the lower.
4. Double hits and clipped taps are counted, and never help to sort a board. [README.md's limits](README.md#known-limits) say which of them go unnoticed.
5. An overtone isn't taken for the lengthwise vibration, which would make a board look four or nine times as stiff. So a ring isn't measured if a tone of wood at half or a third of its pitch has 1% of its energy. The exceptions are among [README.md's limits](README.md#known-limits): a vibration that leaves only a trace of under 1%, and a fundamental that dies before the fit can find it.
6. A steady offset that doesn't make a recording clip changes no board's bin.
7. A picked board is a sorted one, suits its order, and is picked only once. One that's reserved for an order suits no other, even if its own is unfilled.
8. An order gets exactly its count or nothing. It gets nothing only if no sharing of the boards fills it along with the earlier filled ones.
9. An order's stiffness, span, load or reservation is never dropped silently because its heading has spaces around it, or only contains `stif`, `span`, `load` or `reserv`.

## Other rules
- A tap agrees if it's one of any three that are all within 2% of their lowest, in stiffness. The median of an even number is the lower middle one.
- Hits within 150 ms of one another are one double hit, unless the weaker is under about a fifth of the stronger. From 6 ms on, a bounce that peaks at 30% of its hit counts even if it pushes twice as long. An echo of under about 12% isn't one, at any delay.
- The slow swing that a low-cut filter adds to a hit isn't a bounce, for one or two poles at up to 150 Hz. If the swing is as large as a bounce and isn't smooth, the tap is discarded as a double hit.
- A tap of any kind can have an echo that isn't counted, and so can each hit of a double hit. An echo has no echo of its own, and doesn't make a double hit of a tap that follows it.
- A faint hit within 150 ms after a soft tap makes a double hit, even if it could be the echo of an earlier, louder tap. One just before the soft tap is taken for that echo.
- A tap is clipped if it reaches 99% of full scale, with or without its offset, or has a flat top of three samples, so normalizing a recording costs its loudest tap, and floats above full scale count as clipped. A top also counts if it was flat before a high-pass filter of up to 150 Hz. One that's also a double hit is counted as clipped.
- A sound under -60 dB of full scale, or under four times the background, isn't a tap. Nor is one that's under both twice the spikes of a steady buzz and a fifth of the recording's loudest sound.
- The lengthwise vibration needs two of its first three harmonics, in tune within 3%, with at least half the energy of the tones in its range, and a speed of sound from 2,000 to 7,000 m/s. Steady tones are ignored. If two readings of the tones compete, the tap is unclear.
- A bright ring is excused from the rules on half the energy and on competing readings. It has four or more harmonics, with no gap after the third, and each within 3% of where the one before points. Together they have ten times the energy of the other tones in range, and no overtone with its own multiples has over four fifths of theirs. A ring doesn't count as bright if it has even one trace of a lower vibration, or two other tones in range between its third harmonic and its last. That leaves out any that's like an echo's, as below.
- The pitch comes from the lowest of those harmonics. But if it's more than 1.5% above what each overtone gives, and two tones point lower, the highest of them gives the pitch.
- A tap is also unclear if it has traces of a lower vibration. Those are ringing tones within 3% of the halves (1/2, 3/2, 5/2) or the thirds (1/3, 2/3, 4/3, 5/3, 7/3, 8/3) of the pitch that was found. Under the pitch, a thud counts too. A hum never does.
  - One trace is enough if it has 1% of the ring's energy. A lone one that has less is ignored, whatever its damping. For this, energy is counted from the hit until a tone dies.
  - Two among the halves, or two among the thirds, are enough however faint. That leaves out any that's like an echo's, with a damping ratio over 0.025 and under 0.1% of the energy in the part of the ring that's fitted.
  - If sound wood couldn't ring at a third of the pitch, the only third that counts is 1/3, and only from 1% up. A thud with a damping ratio of 1 or more doesn't count there, since it has no pitch to speak of, and an echo can leave one.
- Only one channel of a recording is used, the one with the loudest 20 ms, not counting its offset.
- A board is retested if its row has a bad cell, its length isn't its longest side, its density is outside 80 to 1,400 kg/m³, or any of its recordings can't be read or is outside the folder. A density that's above 1,000,000 kg/m³, or can't be worked out, is reported as `no wood is that dense`, with no figure.
- A label on several rows appears once, on the retest list. Labels that differ in case are different boards.
- A recording that's listed twice sends each board that lists it to be retested. That includes a copy with another name, tags or encoding, so long as its samples are the same. One that was trimmed, turned down or cut from 24 bits to 16 passes for a new recording.
- Malformed CSV, a missing column or a row with no label stops the run, since a board could otherwise go missing. So does a quoted cell with a line break and a whole row's commas, even in the header, which is what two ditto marks make. So does a header with no rows below it, if it runs on to a line with as many commas as its first. Empty rows are ignored, and so are extra columns in boards.csv. A heading of the orders that's nearly right stops the run even beside the right one.
- On both sheets, any Unicode space is ignored around a cell, a heading or an item between semicolons. That includes a no-break space, but not a zero-width one.
- Sizes, spans and sag are worked out exactly from the figures as they're written, so a span of 96 in fits a length of 8 ft, and a sag of just span/600 passes.
- Order names and bin names that differ in case are different. An order's stiffness is a bin's name before it's a figure. A figure needs its `GPa`, in any case, and may be 0. Zeros after its second decimal are ignored, as for `--bin`.
- An order's length needn't be its longest side. A count of 2^63 or more is a bad cell, and a second `stiffness`, `span`, `load` or `reserved` column stops the run.
- A label that's repeated in one order's `reserved` cell counts once. A board whose label has a semicolon can't be reserved.
- `Retest` may name a board that another order reserves.
