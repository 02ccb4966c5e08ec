# Reviews

## 2027-01-08, after library folders were added (3cd613b)
I tried real crashes from Java, Python, Go, gdb and AddressSanitizer, with overflows, causes, groups
of errors, vendored modules and moves between folders. Node's traces and Lua's were written by hand.
On 3,000 generated Node, Python and Go traces with known owners, URLs, evals and odd folder names,
library folders always gave the right places. A million frames, hundreds of thousands of errors and
lines of several megabytes caused no panic or stall.

### Bugs, worst first
4. **A library folder is ignored when a frame's `<detail>` mentions its file.**
   `Format(["<file>:<line>: in <detail>"])`, own `/srv/shop/`, and the name `vendor`. This is how
   Lua prints a function that has no name:
   ```
   boom
   /srv/shop/vendor/web.lua:12: in function </srv/shop/vendor/web.lua:10>
   /srv/shop/cart.lua:4: in main chunk
   ```
   Only `cart.lua` should have a place, since names work in a user's own format too. Instead
   `web.lua` has one as well, and three such frames in a row aren't folded. With `in function <?>`,
   the answer is right.
5. **Python errors have no type if their class is local, or its name isn't ASCII.** Format `python`,
   own `/srv/`:
   ```
   Traceback (most recent call last):
     File "/srv/a.py", line 1, in f
   mk.<locals>.AError: x
   ```
   `types` should have the error's type, whose name ends in `Error`. It's empty. So with
   `mk.<locals>.BError` or `GrößeError` in its place, the signature and the key are the same.
6. **With an empty prefix, an unpaired parenthesis hides a library folder.** Format `node`, own
   `""`, and the name `node_modules`. The frame `at g (/srv/node_modules/a(b/x.js:1:1)` should be a
   library's, since NOTES.md says "anywhere in their path". It stays the user's: it has a place, and
   three in a row aren't folded. The same goes for `(a)/1) b` in place of `a(b`.

Mending any of these changes some keys that users may have stored, which rule 8 forbids. Bugs 4 and
6 affect only those who name library folders.

### For the owner to decide
These follow the rules as they're written, but could hurt a user.
- **`go mod vendor` isn't recognized from a function's prefix.** With own `acme.com/` and the name
  `vendor`, `acme.com/orm.Get` in `/srv/shop/vendor/acme.com/orm/` stays the user's. So does a
  dependency's closure that Go inlines as `main.main.Wrap.func2`. Go's modules don't put `vendor` in
  a package's name, as README.md's example does. Adding `/srv/shop/` as a prefix mends both.
- **A move can change a Go key,** a limit that NOTES.md's rule 7 gives. With own `acme.com/shop` and
  the name `vendor`, `acme.com/shop/vendor.G` in `shop/suppliers/` loses its place when the project
  moves from `/srv/` to `/srv/vendor/`.
- **One prefix can switch a name off.** With own `/srv/shop/` and `/srv/shop/node`, meant for a
  folder called `node`, everything in `/srv/shop/node_modules/` stays the user's.
- **A Go panic has no key if a later line of its message begins like `goroutine 3 stuck`.** That
  counts as the first heading, so the thread that crashed is left out.
- **A message's line that looks like a frame can cost the message or the origin.** In `node`, under
  `Error: bad config`, four lines such as `at a.yaml:3:5` are cut to one. After a single such line,
  the library frame where the error arose is folded.
- **Names are slow beside many prefixes.** A million frames with 201 prefixes take 2 s with no name,
  and 15 s with one. One prefix and 100 names take 10 s. README.md says one to three seconds.

## 2027-01-08, a second look at the same code (9c6c5ba)
The review above looked mostly at whose a frame is, so I looked at types, signatures, origins and
patterns. I tried real Java causes, thread dumps and hidden classes, Go's fatal errors and recovered
panics, and Python's pools, groups and overflows. Node's traces were written by hand.

These showed no bug: 2,500 random patterns on 100 lines each, compared with Python's `re`; each
fixture with CRLF, with a margin, twice over and condensed again; a million frames that nearly
repeat; and README.md's program after `stet add`, with a test of the largest `min_library_run`.

### Bugs, worst first
The numbers go on from the review above.

9. **The signature leaves out a cause's type if the error above it lists no frames.** Java prints
   this when an error is wrapped twice on one line. Format `java`:
   ```
   java.lang.RuntimeException: no price
   	at a.Shop.load(Shop.java:5)
   Caused by: java.io.IOException: no price
   	... 1 more
   Caused by: java.lang.NullPointerException
   	at a.Shop.price(Shop.java:4)
   	... 1 more
   ```
   With `ArithmeticException` as the root cause the signature should differ, since README.md puts
   each error's type in it. Both give `5072b15e…`. Without lines 3 and 4 they do differ. In Python,
   the type of an error that was never raised, in a group or in the middle of a chain, is left out
   too. The keys are right.
10. **Java frames with no line number are misread or missed.** Format `java`, own `a.`, and one
    frame under `java.lang.Error`:
    - `at a.Shop.price(Shop.java)`, as after `javac -g:source`, should have the file `Shop.java`,
      and the signature and key that `(Shop.java:4)` gives (rules 5 and 7). Its file is `Shop`, and
      both differ. formats.tests pins this reading.
    - With `(Shop.groovy)`, `(Shop.scala)` or `(java.base@17.0.15/Native Method)`, there should be
      one frame (rule 1). There's none, and so no signature or key. A real dump from `kill -3`
      listed 24 frames, and `frame_count` was 19.
11. **All methods of a Java hidden class have one place.** Format `java`, own `a.`, and under
    `java.lang.Error` the frame `at a.Rule/0x00007f4fec000400.a(Rule.java:2)`. Its function should
    be `a.Rule.a`. It's `a.Rule`, so a crash in `.b` has the same signature and key, though both
    depend on the functions. I saw it in real traces under `-XX:+ShowHiddenFrames`.

Mending 9 changes some signatures, and 10 and 11 some of both signatures and keys, which NOTES.md
forbids.

### For the owner to decide
These follow the rules as they're written, but could hurt a user.
- **An overflow's key can rest on a place that isn't in its cycle.** Two Python views overflowed in
  `copy.deepcopy` and in `json.dumps`. Each had passed through the user's decorator twice, so they
  shared a key, whose only place was `wrapper`. In Java, a `log` that calls its own overload joins
  the key if the overflow strikes below it, which splits a group. README.md's limits name neither.
- **Some other lines give the wrong type or none.** In Node, `cause: TypeError: y` has the type
  `cause`, so a `RangeError` there has the same signature and key. `Uncaught TypeError: x` has no
  type, and nor has a first line that starts with a byte order mark.
- **Python's `faulthandler` dumps have no frames,** since they print `line 33 in f` with no comma.
- **The demo takes `--library-folder NAME`, with a space, for two prefixes,** and says nothing.
