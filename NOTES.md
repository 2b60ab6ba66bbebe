# Notes

## Open questions
SPEC.md is a short brief, so these were decided without the club.

- **Are the pump's reach and the chopping rates right for this club?** They are plausible guesses, and haven't been compared with a real hole.
- **Does the dock stop the current?** We assume that it stands on posts, so water passes under it. A solid pier should be drawn as part of the shoreline.
- **Where is the swimming hole?** SPEC.md doesn't say who chooses it, so the C program supplies its outline along with the dock's.

## Rules that must always hold
1. A column's layers are in order: black ice at the bottom, then snow ice and slush by turns, and snow on top. Slush and snow always rest on ice.
2. The layers' thicknesses are whole numbers, and add up to the column's total.
3. Slush forms only where the load pushes the ice below the waterline.
4. No result calls any ice safe to walk on, and thinned ice is never left out of the results.
5. The pump never gives the ice more heat than it lifts from the bottom, and its water never crosses land.
6. Chopping clears the whole swimming hole and nothing else, and the work that's reported is what was cleared.
7. A mistyped entry is refused, and leaves the lake as it was.
