# Reviews

## 2027-01-09, after caps were added
No bug was found.

### What I tried, on the built server
- About 64,000 generated translations, with 22 languages' plural rules, ordinals, exact branches, scales, rounding and caps. All 15 million answers matched a separate model in Python. Each audit finding was sent back, and reached its fault.
- Odd numbers, caps, symbols, date patterns and lists, repeated names, broken characters, very deep JSON, and values that look like templates or replies.
- Catalogs of up to 240,000 faulty messages, 10,000 unreadable messages in a batch, the deepest terms and choices, a full 32 MiB with a catalog replaced 20 times, and audits of 28,000 messages. The slowest was an audit with a cap on every message, at 9 s.
- A repeated `id`, deadlines of 0.3 s and 60 s, lines that arrive slowly or span a deadline, a line that's too long, closing the sending side, and SIGTERM during 16 audits. A ready message took at most 7 ms during those audits.

### For the owner to decide
These follow README.md and NOTES.md, or fall where they're silent, but could hurt a user. The worst is first.
1. **A translation that leaves out a style prints a wrong amount, and its audit is clean.** en has "Pay {n}", with the style `{"scale": -2, "prefix": "$"}`, and de has plain "Zahle {n} $". For 1999, en says "Pay $19.99" and de says "Zahle 1999 $". A cap is lost in the same way. Should an audit report a number that only the source styles?
2. **Only a template that's exactly `""` counts as untranslated.** de's `"{n, plural, one {} other {}}"` and `" "` give blank sentences, and its empty term `brand` gives "Willkommen bei ". None falls back to en's words, and the audit is clean. Should rule 7 cover these?
3. **An exact branch for the cap can say something false.** With `{"scale": 2, "max_decimals": 0, "cap": 100}`, `=100 {Exactly on budget}` is also said of 150%, with no mark and no finding. With a cap of 1, 250 gives "1+ message". This is the first open question in NOTES.md.
4. **An exact branch that its style can never reach isn't reported.** With `min_decimals` 2, `=0 {Free}` is passed over, and 0 gives "0.00".
5. **One caller can take most of a gigabyte.** Three catalogs, each with one message of 4,000,000 `#`, took the server to 960 MB. Connections share no limit, and there's no sign-in.
6. **An audit takes a term's argument for a value that the app sends.** en's `brand` selects on `case` with a `possessive` branch, de's has `genitive` instead, and both messages use plain `{-brand}`. The audit reports `uses_other` for `{"case": "possessive"}`, which the app never sends. Yet a misspelled `{-brand, case: genitiv}` takes `other` with no finding.
7. **A caller that pauses for 60 s within a line loses its connection,** and so its catalogs. README.md gives only the limit of 10 minutes of silence.
8. **An audit's sample can miss a branch** where one number with decimals has both a `plural` and a `selectordinal`. That happened in 7 of the generated translations, which all mixed two languages' rules.

I also saw these, which were settled earlier: zh-Hant falls back to a zh catalog in the other script, and `=1` with `other` says "-1 files" and passes its audit. The mark ".0" is refused though the ticket allows it, which is the second open question in NOTES.md.
