# Keeping an importer's release working
Read this before you add or change a call.

When a program that imports the package is released, Stet checks and proves our code again, for just
the calls that the program makes and the keys that it uses. That can fail where `stet prove` passes
here. The rules below prevent it. They were found by experiment, so a newer Stet may not need them all.

The scripts test/importers-*.sh release such programs, and `stet test --scripts` runs them. They only
catch a mistake in a call that their programs use. So add a new call to test/importer/every_call.stet
and its answer to answers.txt. Add a new query to every_claim.stet too, and a new promise to
promises.stet.

## 1. Make a search `inline` if it has a `proved require` and calls a function that has one
- **Why.** An importer's claim may name a query that its program never calls. A release can't confirm
  such a pair of requirements in code that it doesn't build, and refuses the claim. It isn't for speed.
- **Where.** `locate`, `tangents`, `rightmost` and `edge_reaching` in search.stet, and `find` and
  `exit_of` in crossing.stet.
- **Caught by** test/importers-claims.sh.

## 2. In a query, don't make a type that has a claim in a function that has a `proved require`
- **Why.** The release refuses the same claims as in rule 1, and here `inline` doesn't help.
- **Where.** `find` returns two contacts, and `Zoom.crossing`, which requires nothing, makes the
  `Crossing`. Only a type's own module can make it, so that type is in hull.stet. `reduced` makes a
  `Fraction`, so it has a plain `require`. Its callers still have to prove that, since hull.stet says
  `must only panic explicitly`.
- **Caught by** test/importers-claims.sh.

## 3. Give no `proved require` to a recursion that has a `decreases`
- **Why.** A release doesn't accept that such a function ends, and so refuses a program that says
  `must terminate`. Make the function end on any input. Name what it needs as `spec applies`, and make
  that the condition of its claims.
- **Where.** `find_bridge` in tree.stet, and `push_corners` in outline.stet.
- **Caught by** test/importers-ending.sh.

## 4. In generic code, write `else panic(…)` for a case that only the claims rule out
- **Why.** A release checks the guards in generic code again, without the claims. So a `never` or an
  index would stop a program that says `must only panic explicitly`. The public calls'
  `claim never panics` still proves that the panic isn't reached. README.md counts these panics.
- **Where.** `Places.keys_between` and `Places.vacate` in places.stet, and `exit_of` in crossing.stet.
- **Caught by** test/importers-calls.sh.

## 5. Give a proof a step if it takes a long search
- **Why.** An importer doesn't get our proofs/found/, and proves generic code again for its own keys.
  A long search that passes in one program may fail in the next. Keys that hold arrays are the hardest.
  Put a comment on the step, or `stet prove --prune` may remove it, since our own proofs can pass
  without it.
- **Where.** Each step whose comment says that it spares importers a long search.
- **Caught by** test/importers-calls.sh, and for keys that hold arrays by test/importers-keys.sh.

## 6. Keep a promise on the public call, even if a helper claims the same
- **Why.** An importer's proof may not find it there. Without `is_change` on `insert`, and the like on
  `remove` and `corners`, a program couldn't prove that the changes of two inserts add up.
- **Where.** The claims in hull.stet and zoom.stet, and their words in definitions.stet.
- **Caught by** test/importers-promises.sh.

## 7. Write a new private helper as a function, and not as a method of a public type
- **Why.** An importer may give a `Hull` a method through a trait of its own. If we add a private method
  of the same name, its calls stop compiling.
- **Where.** `is_occupied` and the definitions after it in definitions.stet.
- **Caught by** test/importers-promises.sh, but only for the name `has`.
