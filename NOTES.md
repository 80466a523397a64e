# Notes

## Open questions about the spec
- **Grout joints.** The spec says that tiles cover the floor exactly, and doesn't mention joints. So
  a tile's size is taken to include one joint, and so is each size in the list of cut pieces.
- **The bathroom.** The spec names it as a danger, but not among the warnings. A room may have a
  bathroom door, and there's a fourth warning for it.
- **May she ignore a warning?** Yes, by a second key. Every finished floor cuts off the bathroom for
  a while, and a rehearsal is the place to see what a mistake costs.

## Rules that must always hold
1. Whole and cut tiles cover my floor exactly, with no gap and no overlap.
2. I never kneel or walk on adhesive, or on a tile before my stated setting time has passed.
3. I'm warned before the action that would cut off the exit, and nothing happens until I answer.
4. I'm warned in the same way before I isolate bare floor, my supplies or the bathroom.
5. Every action takes time, and a tile only goes down within my reach, on adhesive that's still wet.
6. I get a plan only when the floor is finished and I'm outside. It numbers each piece once, in the
   order that I laid them, and lists every cut.
