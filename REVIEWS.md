# Reviews

## 2027-01-09, after caps were added
No bug was found.

### What I tried, on the built server
- About 64,000 generated translations, with 22 languages' plural rules, ordinals, exact branches, scales, rounding and caps. All 15 million answers matched a separate model in Python. Each audit finding was sent back, and reached its fault.
- Odd numbers, caps, symbols, date patterns and lists, repeated names, broken characters, very deep JSON, and values that look like templates or replies.
- Catalogs of up to 240,000 faulty messages, 10,000 unreadable messages in a batch, the deepest terms and choices, a full 32 MiB with a catalog replaced 20 times, and audits of 28,000 messages. The slowest was an audit with a cap on every message, at 9 s.
- A repeated `id`, deadlines of 0.3 s and 60 s, lines that arrive slowly or span a deadline, a line that's too long, closing the sending side, and SIGTERM during 16 audits. A ready message took at most 7 ms during those audits.

### For the owner to decide
These follow README.md and NOTES.md, or fall where they're silent, but could hurt a user. The worst is first.
1. **A translation that leaves out a style prints a wrong amount, and its audit is clean.** en has "Pay {n}", with the style `{"scale": -2, "prefix": "$"}`, and de has plain "Zahle {n} $". For 1999, en says "Pay $19.99" and de says "Zahle 1999 $". A cap is lost in the same way. Should an audit report a number that only the source styles?
2. **Only a template that's exactly `""` counts as untranslated.** de's `"{n, plural, one {} other {}}"` and `" "` give blank sentences, and its empty term `brand` gives "Willkommen bei ". None falls back to en's words, and the audit is clean. Should rule 7 cover these?
3. **An exact branch for the cap can say something false.** With `{"scale": 2, "max_decimals": 0, "cap": 100}`, `=100 {Exactly on budget}` is also said of 150%, with no mark and no finding. With a cap of 1, 250 gives "1+ message". This is the first open question in NOTES.md.
4. **An exact branch that its style can never reach isn't reported.** With `min_decimals` 2, `=0 {Free}` is passed over, and 0 gives "0.00".
5. **One caller can take most of a gigabyte.** Three catalogs, each with one message of 4,000,000 `#`, took the server to 960 MB. Connections share no limit, and there's no sign-in.
6. **An audit takes a term's argument for a value that the app sends.** en's `brand` selects on `case` with a `possessive` branch, de's has `genitive` instead, and both messages use plain `{-brand}`. The audit reports `uses_other` for `{"case": "possessive"}`, which the app never sends. Yet a misspelled `{-brand, case: genitiv}` takes `other` with no finding.
7. **A caller that pauses for 60 s within a line loses its connection,** and so its catalogs. README.md gives only the limit of 10 minutes of silence.
8. **An audit's sample can miss a branch** where one number with decimals has both a `plural` and a `selectordinal`. That happened in 7 of the generated translations, which all mixed two languages' rules.

I also saw these, which were settled earlier: zh-Hant falls back to a zh catalog in the other script, and `=1` with `other` says "-1 files" and passes its audit. The mark ".0" is refused though the ticket allows it, which is the second open question in NOTES.md.

## 2027-01-09, a second review
Two bugs were found. Both need many requests under way on one connection.

### Bugs
1. **With many batches waiting, catalogs are taken in so slowly that prompt ones count as late, and readers get the wrong language.**
   - Input: load en with the message `hi`. Send 1,000 batches of 100 messages `{"name": "hi", "locale": L}`, with the fallback en and the default deadline, where L goes round 40 two-letter locales, as in a mailing to many countries. Read the replies on another thread, and answer each `need_catalog` at once, with `hi` and 10,000 other plain messages (518 KB). All of that is within README.md's limits.
   - The right answer: each message in its own locale, by rule 4, since the app offers every catalog as soon as it's asked. The same messages and catalogs in 10 batches of 10,000 do get that, in 0.5 s.
   - What it did: in five runs, 32,000 to 50,000 of the 100,000 messages came in en, with `late_catalog`. The app's writes were held up until the deadline had passed. With batches of 500 and a deadline of 5 s, it was 225,000 of 500,000.
   - The delay shows with tiny catalogs too. Send 1,000 batches of 500 with a deadline of 60 s, and then catalogs that have only `hi`. All is sent within 0.3 s. The last `done` came after 13 s with 40 locales, 29 s with 100 and 80 s with 500, with a core busy throughout. With the catalogs sent first, the same work took 0.3 s.
2. **An audit all but stops while its connection keeps a few batches in flight.**
   - Input: en and de each have 2,000 messages like "Hello {name}, you have {n, plural, one {# new message} other {# new messages}}". Start an audit of de against en, and send 4 batches of 10,000 ready messages. Parse each reply, as README.md's example does, and send another batch at each `done`.
   - The right answer: `audited` within seconds. An audit of that size takes 0.05 s alone, and README.md says that it runs in the background. Batches may come first, but the server used only about a third of one core.
   - What it did: there was no `audited` after 400 s, when I stopped. With 4 batches of 1,000 in flight it took 12 s, and with one at a time 0.08 s. In a similar run it ended as soon as the batches stopped.

### What else I tried, on the built server
- Ten kinds of JSON value in place of each member of a catalog, odd spellings of numbers, and about 35 hand-written mistakes of a translator, both audited and rendered.
- Up to 200,000 faulty styles, 140,000 messages in another tool's format, 330,000 values in a message, and a large catalog replaced 400 times. Each line took under 0.5 s, and the server stayed under 120 MB.
- Connections that were silent, always waiting or always within a line for 10 minutes or more, slow readers, and a catalog that took 90 s to arrive.
- Lines of just 4 MiB and a byte more, with either ending, on idle and busy connections. 900,000 messages sent unread before closing the sending side, SIGTERM with 1,250,000 waiting, 900 callers using one id and one locale, and a second server on the same port.

### For the owner to decide
The worst is first. Each of the first five has a clean audit.
1. **A translation can lose or misstate its number.** For en's "{n, plural, one {# file} other {# files}}", a `#` just outside the plural, or in a term that a branch uses, prints as it is: "# Dateien". With Russian rules, `one {Один файл}` says "one file" of 21. A translation of "Code {code}" that drops `{code}` passes too. Should an audit report a value that the source prints and the translation doesn't?
2. **A translation with no choice at all is never `uses_other`.** Russian "{n} файлов" says "1 файлов", and "Er ging" is said of a woman, though the source has a plural or a gender there.
3. **A rule that's null is taken as left out,** while `""` is `bad_rules`. With `"plurals": {"one": null}`, de says "1 Dateien". Nothing reports a branch for a form that the rules never give.
4. **An audit guesses in the translation's favor where the source only prints a value.** For en's "{n} files", de's `{n, select, 1 {…} other {…}}` fails for every number. For "Hi {name}", a `plural` on `name` fails for every name. Both always fall back.
5. **An audit doesn't say that the source's template is faulty.** With en's "Hi {name" and de's "Hallo {nmae}", the message fails in both languages, and an audit of de finds nothing.
6. **A `select` with no `other` gets a finding that the app can't reach, which hides real ones.** Both catalogs have `{v, select, true {…} false {…}}` and then a plural. The audit reports `missing_branch` for `{"v": "other"}`, and misses that the Russian plural has no `few`.
7. **An audit can check a catalog that was sent after it.** Send a broken de, an audit and a mended de in one write, and the audit is clean. So a script that audits several versions must wait for each `audited`.
8. **README.md's limits leave out 64 bytes for a `prefix` or a `suffix`, and -20 to 20 for a `scale`.** It says that a suffix "may hold anything", but " เดอร์แฮมสหรัฐอาหรับเอมิเรตส์" (Thai for UAE dirhams, 85 bytes) is `bad_style`.
