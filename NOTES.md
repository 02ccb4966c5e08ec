# Notes

## Open questions
None.

## Rules that must always hold
1. The frames shown and the folded counts add up to the number of frames that I passed in.
2. Every error message is kept, and so is the frame where each error arose.
3. A frame of my own code is hidden only when it repeats one that is shown.
4. What is shown is what I passed in, in the same order, and each fold says truly what it hides.
5. The signature stays the same when only line numbers change.
6. No text that I pass in makes it panic or run forever.
7. Once a frame of mine counts, the group key stays the same when line numbers change, when my code
   moves to another folder and my prefixes with it, and when library frames are renamed or more are
   put beside them. The one exception is the move that README.md gives under "Limits".
8. From one release to the next, calls that users have written keep working, and a trace keeps its
   number of frames, its signature and its group key, apart from the changes that README.md lists
   under "If you store keys". Otherwise a signature may change only to mend a misreading that put
   something in it that's no function, file or type of error, such as a message, an address or part
   of a class loader's name.
9. The names of library folders never change the signature or the number of frames.

## Other rules
- The original number of frames is the number that the trace lists. Lines such as `... 23 more` and
  `[Previous line repeated 996 more times]` are kept as they are, and add nothing to it.
- Two frames repeat each other if they have the same function, file, line and column, and the same
  details line by line, such as the Java lambda or the origin of the Node eval. Arguments, offsets
  and class loaders may differ.
- Any line that isn't a frame, even a blank one, ends a run of frames, and no fold crosses it.
- A Java error that's printed as only `... 4 more` arose four frames from the outer end of its
  wrapper, so that frame is shown in every earlier run, counting the frames that each one omits.
- In Go, an error arose in the caller of `panic` or of its helpers, which are `runtime.gopanic`,
  `runtime.sigpanic` and the functions that start with `runtime.panic` or `runtime.goPanic`. Going
  outward in the run from one of those, or from `runtime.fatal`, `runtime.throw` or
  `internal/runtime/maps.fatal`, it also arose in the next frame whose function doesn't start with
  `runtime.` or `internal/runtime/`. That can be `panic` itself.
- A run's cause is the next run: the one below if the innermost frame comes first, and otherwise the
  one above. After a runtime's own `...5 frames elided...`, that can be more of the same error.
- A shared tail is folded first, then recursion, and then library frames. The first two need at
  least two frames.
- Recursion is looked for in each stretch of frames that all came up before in their run. One with a
  frame of the user's is folded as a cycle if it keeps to one to its end, for at least a full round.
  Otherwise it's folded if its distinct frames come up twice more, on average.
- Repeats of library frames alone count as recursion if they come up four more times, on average.
  The frames that recursed are then shown once. Shallower ones are ordinary library frames.
- An empty list of prefixes makes every frame a library's, and an empty prefix makes every frame the
  user's, apart from those with a library folder anywhere in their path.
- A frame in a library folder is a dependency's even if a prefix matches its function too. If a
  prefix matches its path, the path alone decides. If it's the user's only by its function, the
  folder has to be in its path, and in its package past the prefix.
- A Node eval belongs to the file that called it. Only a frame's last detail is searched for a path.
- In a function or a detail, parentheses hold parameters unless what's in them starts with a
  separator or ends in a line number, or they follow a space and hold a path or are left open. If a
  pattern ends the function inside a bracket, the parameters that it leaves in the file don't count.
- A folder that a prefix ends in, or ends partway through, is the project's own. A folder that the
  path leaves again by `..` doesn't hold the file.
- Like a prefix, a library folder's name matches a path as it's printed or with its escapes undone,
  whether or not it's a URL. An escaped `/` or `\` doesn't separate folders.
- A fold's line has the margin of the first frame that it hides, and the line end of the last. The
  brace or comma that Node puts after an error's last frame is hidden with that frame.
- A line that matches a frame pattern is a frame, even where a source line could be. But these are
  messages: in Node, "at" and a time of day; in Java, "at", two words or more and a remark in
  parentheses; and in Go, words and a remark, before a line that ends in a colon and a number.
- For the signature, an error's type is on the first line of its message that names one. That can be
  a log's `SEVERE: …`, or the source line that Node quotes, such as `price: a.b,`.
- The signature ignores the wording of messages. It counts each function and file once for each
  error, so how deep a recursion went doesn't change it. Names that a runtime makes up, such as
  `$Proxy42`, do.
- In a Node frame such as `at adds (twice) (/srv/a.js:1:2)`, or a nested eval's, the end of the name
  is read as part of the file. That's kept for the signature's sake, and prefixes look past it.
  Its place is (`adds`, `a.js`). Where a folder's parentheses get part of it read as the function or
  as an eval's file, the place has the true ones.
