# Notes

## Open questions for the owner
- **What are the shop's bins?** The spec names none. They are `select` from 14 GPa, `stiff` from 11, `standard` from 8, and `utility` below that.
- **How close must taps be to agree?** Within 2% in stiffness, which is 1% in frequency.
- **How good are the tape and the scale?** Together they're taken to be good to 3% of the stiffness. So the uncertainty runs from 3% under the lowest agreeing tap to 3% over the highest.
- **What if two sets of three taps agree on different answers?** Both count, so the lower one picks the bin. If the agreeing taps span more than 10%, the board is retested.

## Rules that must always hold
1. Every board appears once, in a bin or on the retest list.
2. A board is sorted only when at least three of its taps agree.
3. A board whose uncertainty straddles two bins goes in the lower.
4. Double hits and clipped taps are counted, and never help to sort a board.
5. No board is sold as stiffer than any three agreeing taps say it is.
6. An overtone isn't taken for the lengthwise vibration, which would make a board look four times as stiff.
