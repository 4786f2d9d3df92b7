# Notes

## Open questions
- **Is a wish to move inside a full region a justified complaint?** Here it is, since the hospital has an empty post and the move leaves the region's intake as it was. That's SPEC.md read as it's written. But under it a large match with full regions seldom has any stable result. The usual weaker test ignores such wishes, so they're listed under a ground of their own, `move_within_region`.
- **May a couple rank a pair in which one partner goes without a post?** Here they may not.
- **Which hospitals of a full region get its places?** SPEC.md gives them no shares, so it falls to the order of the offers, which is drawn by lot at closing.

## Rules that must always hold
1. A couple gets a pair from its own list, or neither partner is placed.
2. Nobody is sent to a hospital that they didn't rank, or that didn't rank them.
3. No hospital and no region takes more doctors than its cap.
4. A result is called stable only if no doctor or couple would be accepted, within the caps, somewhere that they prefer. Planners hear of everyone who would be.
5. Nobody else reads or writes my ranking, not even a planner, and nobody makes me half of a couple without my consent.
6. Once a match has closed, nothing that was entered can change. It gets one result, which never changes either.
