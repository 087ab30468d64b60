# Notes

## Open questions about the spec
- **Is "equal" exact?** It's taken to be: if A equals B and B equals C, then A equals C, and whatever is above one is above all three.
- **What if there's a tie at the last top place?** All the tied projects count, so a top ten can have more than ten projects.
- **Does "the top ten" mean which ten, or also their order?** It's taken to mean both.

## Rules that must always hold
1. The ranking never contradicts an answer that still stands.
2. I'm never asked about a pair whose order follows from my earlier answers.
3. Withdrawing an answer removes exactly those conclusions that had no other support.
4. Everything that follows from my answers is concluded, and nothing else is.
5. A place is shown as settled only if no further answer could change it.
6. The questions go on until the top places are settled, and then they stop.
7. I don't lose my answers, however the program stops.
