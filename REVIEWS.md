# Reviews

## 2027-01-07, at 3e354d0

**I found no bug.**

### What I tried, on the built server
- 20,000 random uploads, settlements, transfers, removals and changes of limit, with cycles and limits of up to 4 GiB. A separate program checked the sums, who is charged, the quotes, the plans and each new allowance. Reports and forecasts were the same after kills.
- 4,000 uploads, changes of limit and settlements, 16 at a time. No build or pending number was skipped or used twice. One keyed upload sent 64 times made one build, and a key used for another request was refused.
- Each of a show's routes as a stranger, a removed member, another show's machine and with no token. An upload by a revoked key, and by an account named like a key.
- Odd names for members, pieces and scenes (spaces, `%2F`, commas, line breaks, NUL, accents), and malformed limits.
- The largest builds, with 64-byte member names, in which everyone shares every piece, leaves it and comes back. Sent alone, each request took under a second, and the server used under 500 MB. Twelve large uploads at once took 2 seconds, and 32 forecasts at once took 5.
- Data behind a link (works), a second server on the same data (refused), and a journal cut short (it starts with what's whole, and logs the cut).

### For the owner to decide
README.md or NOTES.md allows each of these but the last. I saw them all, and each could hurt a user. In 2 to 4, ann and bo have 300 each of 1,000. They shared `n`, of 600, and bo has left it, so she is excused 300 and he holds 300.

1. **Some cuts that the ticket allows are refused** (the open question in NOTES.md). The limit is 1,000, and ann and bo have 400 each. She uses 300, he 350 and the overhead 100. `{"limit":899}` gets `too_few_spare`, though the reserve's allowance is 200. So does `{"limit":874,"scale":true}`, and that reply doesn't say who would be short.
2. **One bad upload ends excuses for good.** A build with no pieces or scenes is accepted. The build before it is then refused, since ann needs 600. If the bad build gives `n` a size of 1 instead, she then needs 599.
3. **Renaming a routine gets its user refused.** With `n` renamed and nothing else changed, ann needs 600.
4. **A hold has no end, and the organizer can't cancel it.** Bo is charged nothing, but a 1-byte piece of his own is refused, with needed 301. That lasts for as long as ann alone uses `n`.
5. **Someone's leaving can still decide a refusal,** which comes close to what SPEC.md rules out. Ann and bo have 350 each, and share 600. If the piece grows to 700 in the build where he leaves it, she is refused, with needed 400. If it grows first and he leaves next, that same build is accepted. Likewise, with 300 she can join his piece of 600 if he leaves it a build later, but not if he leaves as she joins.
6. **A mistyped limit with `scale` can erase the allowances,** if they aren't in use yet. Ann has 1,500 and bo 1,000 of 4,096, with no build. Scaling to 4 and back leaves her 1,024 and him 0.
7. **Anyone who can reach the server can crowd it.** With 512 MB of memory, twelve uploads of 430 KB from new accounts made the next get 503. A stranger can also add anyone to a show, which they can't leave (403).
8. **Data from before holds can't be opened.** One show saved by 1ee5323, even with no build, stops the server from starting, and nothing converts it.
9. **A quote's scene names have to fit in about 32 KB.** One for 200 scenes works if their names have 150 bytes, and gets 414 if they have 160.
