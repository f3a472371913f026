# Notes

## Open questions
- **Should a rule be able to match on a query, as in `/index.php?id=3`?** The spec only speaks of
  carrying queries along. A single hop couldn't be right for every visitor if the chain forked on
  the query, so such a rule is refused.
- **What is a "listed old address" under a prefix rule?** A prefix covers endlessly many addresses.
  The prefix's own address counts as listed, and others can be listed in a file. The output has
  only exact redirects, so the prefix rules are still needed for the rest.
- **Should an address whose chain ends at a missing page still get a redirect?** It does, since the
  spec withholds a destination only from loops. The dead end is reported too.
- **Which wins when a live page also matches a rule?** The rule does, as in Apache and nginx. The
  hidden page is reported.

## Rules that must always hold
1. A flattened redirect takes a visitor to exactly the address that the original chain reached,
   whatever query and fragment the visitor came with.
2. An exact rule beats a prefix rule, and a longer prefix beats a shorter one.
3. An address caught in a loop is reported and never given a destination.
4. Every other listed old address that a rule matches gets a redirect, and it takes a single hop.
5. No character of an address disappears unnoticed.
6. Every dead end, and every rule that loses a visitor's query, is reported.
