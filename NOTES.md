# Notes

## Open questions
SPEC.md leaves these open. Each has the answer that the program gives today.

- **Where does headroom count?** Over each seating area (`headroom`), and by a lower figure under
  all of the cloth (`clearance`), since guests walk about too.
- **Is a shape ready if its runoff lands on the guests?** No. SPEC.md only forbids hollows and low
  headroom, but dry guests are what the poles are adjusted for.
- **Does the cloth weigh anything?** Yes. A weightless net can't sag between its anchors, so it
  would hide most hollows. The weight of water that has pooled isn't added, and nor is wind.
- **How flat is too flat?** Water stands at a node unless one of its cords falls by 1% (`fall`).
- **Is seating that the canopy doesn't cover a fault?** No, but the report says that it's uncovered.

## What must always hold
1. Every cord is in tension, and every knot is balanced.
2. Every pole stands at one of the heights that I have for it.
3. The water from each node ends at exactly one drip point or hollow, and only runs downhill.
4. A canopy that would hold a pool is never called ready.
5. A canopy with too little headroom is never called ready.
6. A canopy that drips on the guests is never called ready.
7. I'm only told that no pole heights work when none do.
