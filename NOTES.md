# Notes

## Open questions
SPEC.md is a short brief. These were decided without the owner.
- **Do the observatory's detections have whole-number ids that roughly rise?** We assume so. The broker remembers the highest million ids, and refuses any id below those, since it can't tell whether it's a repeat. Random ids would soon be refused.
- **Should a watchlist outlive its connection?** We assume not. A subscriber is one connection with one watchlist, and gets nothing that arrived while it was away.
- **Is losing a detection better than repeating one?** We read "at most once" that way. An id is saved before its detection is sent, so a crash between the two loses it.
- **Is "nearest target" the nearest of those whose radius holds the detection?** We assume so. A closer target with too small a radius isn't reported, and a detection that matches nothing isn't sent.

## Rules that must always hold
1. I'm told of just the targets that checking every one would find, at the poles and across 0h too.
2. A star that moves is looked for where it was on the date of the observation.
3. The target that's called nearest is the nearest one that matches, and all the others are listed.
4. I never get the same detection twice, even if the observatory sends it again or the broker restarts.
5. Each detection is checked against one whole watchlist of mine, the old or the new, and a bad upload leaves the old one in place.
6. While I'm connected, I never miss a detection without being told, and a slow subscriber doesn't hold me up.
7. Only the observatory can report a detection, and nobody else sees my targets.
