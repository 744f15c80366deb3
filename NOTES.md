# Notes

## Rules that must always hold
1. The words agree with the number that I see. A plural is chosen by the digits that are shown, with their decimal places. An exact branch is only said of a number that's shown as exactly that number, with no mark, so a capped number takes none.
2. A sentence is never in two languages. All of its words, terms, plural rules, number styles, date names and joining words come from one catalog.
3. Each message of a batch is answered exactly once. One that's broken, even by a broken character, never changes the answers to the others, and never costs me the connection.
4. I get the closest language that works. A broader one is used only if the closer one is missing, is broken, or hasn't come by the deadline. A catalog that I send promptly is never late, within the limits on waiting (1,000 batches or 16 MiB) and on what's queued ahead of it (48 MiB). A batch beyond the limits on waiting falls back at once.
5. A message that's ready never waits for another's catalog or for an audit to end, and none waits for a catalog past its deadline, whatever words other requests hold. A deadline doesn't interrupt the request in hand, which is finished first. The one other exception is a line whose own `type` is `catalog` or `no_catalog`, for any locale, that has reached the server by the deadline: a message may wait while the server works through what's ahead of it.
6. The audit's examples are real: sending one's values reaches the fault that it names.
7. A translation that nobody has filled in never hides one that works.
8. In any catalog that's loaded, two numbers that print alike in one style have the same sign, digits and decimal places, and so take the same words.
9. A printed date is the day and time that I sent, with its true weekday.
10. A printed list has each of my items once, in order and unchanged, and its plural agrees with how many there are.
11. I see a cap's mark just when my number would otherwise have printed as more than the cap.
12. An audit keeps moving however busy its connection is.

## Other rules
These are the ones that neither SPEC.md nor README.md gives.

### Requests and connections
- A request needs its newline. If the input ends without one, the last line gets no reply.
- Where a line's JSON repeats a name, the last one counts.
- A character that's cut short becomes one U+FFFD, and so does each other byte that isn't UTF-8, and half of a surrogate pair.
- The limits on a line and on waiting batches count the bytes that were sent.
- An `id` has 1 to 128 characters, and a language tag has at most 8 subtags.
- A connection's requests are taken in order, so its own heavy batches can delay its other replies. A deadline counts from when the server reads the request.
- On a busy connection, the server looks at deadlines between requests, every 20 ms or when the one in hand is done. A catalog that has arrived by that look is in time.
- A shutdown takes at most 4 s. Replies that a caller hasn't made room for by then are lost.

### Catalogs
- A refused catalog changes nothing. An earlier one stays in use, and messages that were waiting go on waiting.
- If a catalog's `numbers` has several faults, the refusal names one of them.
- No catalog is refused for its `date_names`. If that isn't an object, all names are missing. Members that aren't fields with names are ignored, and so is `E`, whose names go under `EEE`.
- A message whose `text` is empty is left out whatever else it holds, even faulty `styles`.
- A style's numbers, including its `cap`, are written without a point or an exponent.

### Sentences
- A number that rounds to zero has no minus sign, and a minus sign comes before a style's prefix.
- If a number meets two plural rules, the first of zero, one, two, few and many is used.
- A term's argument hides the message's value of the same name, along with its style.
- Printing text that has a style is `wrong_value`, even if the style is faulty or unknown. For any other value, such a style is `bad_style`.
- A list that's only counted doesn't use its style, so that may be faulty or unknown. One that's printed needs a sound style, even if it's empty.
- A choice on a date, or a `selectordinal` on a list, is `wrong_value` even if the catalog's rules are missing or faulty.
- Printing a date or a list is one of a sentence's steps, however many fields or items it has.
- A message that meets 16 problems stops there, so an audit may only find later ones once those are mended.

### Audits
- An audit checks a message in the closest catalog that has it, and not in the broader ones behind that.
- A catalog that's replaced during an audit is used from then on. What was already checked isn't checked again.
- The source's style makes a value a date or a list even if that style is faulty, or the source's text never uses the value. A number that's styled and never used counts as not sent.
- A style that mixes kinds counts as a date's if it has `date`, and otherwise as a list's if it has `list`.
- If the source lacks a message, or its template is faulty, the translation's own styles tell an audit which values are dates and lists.
- A source's style counts for `drops_style` even if it's faulty or unknown, or the source only counts the number.
- An audit reports the faults and the `drops_style` that only a negative number reaches, but no `uses_other` for one. So `=1` and `other` pass, though they say "-1 files".
- An audit gives no `uses_other` for a misspelled choice inside a term, such as `{-brand, case: genitiv}` or a term that selects on `gendre`.
- A translation with over 10,000 parts and branches gets `partly_checked` and no `drops_value`, since the rest of it may print the value.
