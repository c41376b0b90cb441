# Notes

## Open questions about the spec
- **Is a whale that pauses the same train when it starts again?** Taken as no. Sperm whales stop for
  5 to 20 seconds now and then, which is more than "a few missed clicks". So the number of whales is
  the number of trains that are clicking at the same time, and not the number of trains in all.
- **What is an echo?** Taken as a click that comes soon after another, from about the same direction,
  and isn't much stronger. The crew sets all three limits. The pair of hydrophones is taken to lie
  level, since an upright pair hears the surface's echo from another direction.

## Rules that must always hold
1. Every click that we push comes back once, in order, as part of one train, an echo or unassigned.
2. An echo never starts its own train.
3. Clicks closer together than our minimum are never in the same train.
4. A train survives a few missed clicks. After more it falls silent, once and for good.
5. A call that's refused changes nothing.
6. One whale is counted as one train, and noise as none.
