# Notes

## Open questions
- **Whose copy of a shared tail is folded?** The spec says "tails shared with an underlying cause",
  so the wrapping error's copy is folded and the cause keeps its own. The JVM does the opposite.
- **Do frames that the runtime already left out count?** No. Lines such as `... 23 more` and
  `[Previous line repeated 996 more times]` are kept as they are, and "the original number of
  frames" is the number that the trace lists.
- **What else does the signature ignore?** The spec names only line numbers. It also ignores the
  wording of messages, which holds ids and often line numbers, and how deep a recursion went.

## Rules that must always hold
1. The frames shown and the folded counts add up to the number of frames that I passed in.
2. Every error message is kept, and so is the frame where each error arose.
3. A frame of my own code is hidden only when it repeats one that is shown.
4. What is shown is what I passed in, in the same order, and each fold says truly what it hides.
5. The signature stays the same when only line numbers change.
