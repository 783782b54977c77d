# Notes

## Open questions for the owner
- **What are the shop's bins?** The spec names none. They are `select` from 14 GPa, `stiff` from 11, `standard` from 8, and `utility` below that.
- **How close must taps be to agree?** Within 2% in stiffness, which is 1% in frequency.
- **How good are the tape and the scale?** Together they're taken to be good to 3% of the stiffness. So the uncertainty runs from 3% under the lowest agreeing tap to 3% over the highest.
- **What if two sets of three taps agree on different answers?** Both count, so the lower one picks the bin. If the agreeing taps span more than 10%, the board is retested.
- **Is a needless retest better than a limp board in a stiff bin?** A faint tone an octave under the ring could be bending, or the true vibration with its odd harmonics muffled. The board is retested. That could be a large share of real boards (see README.md's known limits), and then rule 6 would have to give way.
- **Will rotten boards be tested?** One of under 1,940 m/s can pass for nine times as stiff if its supports spare only every third harmonic. Looking for two of its other harmonics would narrow that, but in made-up sound it raised the taps that an echo makes unclear from 12% to 21%. So it isn't done.
- **Are recordings edited before they're sorted?** They're taken to come straight from the recorder. Trimming or resampling can hide a clipped tap or a double hit, and a copy can then pass for a new recording. Refusing a tap with no quiet before it would catch some of that, but would also refuse a recorder that starts on the hit.
- **Does the recorder store floats above full scale?** Such a tap is counted as clipped, though it may not be.

## Rules that must always hold
1. Every board appears once, in a bin or on the retest list.
2. A board is sorted only when at least three of its taps agree.
3. A board whose uncertainty straddles two bins goes in the lower.
4. Double hits and clipped taps are counted, and never help to sort a board.
5. No board is sold as stiffer than any three agreeing taps say it is.
6. An overtone isn't taken for the lengthwise vibration, which would make a board look four times as stiff.

## Other rules
- A tap agrees if it's one of any three that are all within 2% of their lowest. The median of an even number is the lower middle one.
- A board is retested if a tap that agrees is within 6% of four or nine times as stiff as any other of its taps.
- Hits within 150 ms of one another are one double hit, unless the weaker is under about a fifth of the stronger.
- A tap is clipped if it reaches 99% of full scale or has a flat top of three samples, so normalizing a recording costs its loudest tap. A top also counts if it was flat before a high-pass filter. One that's also a double hit is counted as clipped.
- A sound under -60 dB of full scale, or under four times the background, isn't a tap. Nor is one that's under both twice the spikes of a steady buzz and a fifth of the recording's loudest sound.
- The lengthwise vibration needs two of its first three harmonics, in tune within 3%, with at least half the energy of the tones in its range, and a speed of sound from 2,000 to 7,000 m/s. Steady tones are ignored. If two readings of the tones compete, the tap is unclear.
- The pitch comes from the lowest of those harmonics. But if it's more than 1.5% above what each overtone gives, and two tones point lower, the highest of them gives the pitch.
- A tap is also unclear if a ringing tone lies at 1/2, 3/2 or 5/2 of the pitch that was found. So is one with a tone at 1/3, 2/3, 4/3, 5/3, 7/3 or 8/3 of it, if sound wood could ring at a third of that pitch. Under the pitch, a thud counts too. Such a tone is ignored only if it both has under 0.1% of the ring's energy and has a damping ratio over 0.025, as an echo's does.
- Only one channel of a recording is used, the one with the loudest 20 ms.
- A board is retested if its row has a bad cell, its length isn't its longest side, its density is outside 80 to 1,400 kg/m³, or any of its recordings can't be read or is outside the folder.
- A label on several rows appears once, on the retest list. Labels that differ in case are different boards.
- A recording that's listed twice, even as a copy with another name, tags or encoding, sends each board that lists it to be retested. A copy whose samples differ, because it was trimmed or turned down, passes for a new recording.
- Malformed CSV, a missing column or a row with no label stops the run, since a board could otherwise go missing. So does a quoted cell with a line break and a whole row's commas, which is what two ditto marks make. Empty rows and extra columns are ignored.
