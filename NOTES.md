# Notes

## Open questions about the spec

- **How close is "about equally well"?** A slide counts if it leaves the flags no more than twice
  as far from where they were expected. For an even row, that means a row that sits between a third
  and two thirds of a spacing from its expected place.
- **A row that moves by a whole spacing** against the poles looks exactly like one that lost a flag
  at one end and gained one at the other. It's reported as the latter, since the poles say so.
- **Is a flag out of line if it was already crooked last season?** It's taken not to be. Only
  movement between the two surveys is reported.
- **What strain is unusual?** The spec gives no number, so it's a setting. Surveys have no dates,
  so it's the strain between the two surveys, and not a yearly rate.

## Rules that must always hold

1. No marker is paired with two others.
2. A numbered pole pairs with the pole of its own number, and with nothing else.
3. Shifting or rotating the whole runway never shows up as strain.
4. If sliding a row by one flag fits about equally well, I'm told that the row is ambiguous, and
   I'm not given measurements that rest on a guess.
5. No marker drops out of sight: each is paired, or else listed as missing or new.
6. If two neighbors moved apart or together by more than my limit, I'm sent to inspect them.
