# Messages in Every Language

This is a localization server. Gluing words together stops making sentences once an app has more than one language, so the app sends the names of its messages and their values here instead. It gets back whole sentences, with the right plurals, genders, numbers, dates and lists.

The app supplies the translations, as one *catalog* for each locale. If the server lacks a catalog, it asks the app for it, and answers the messages that are ready meanwhile. If a translation is missing, broken or late, the whole sentence falls back to a broader language, as from Canadian French to French. The server can also *audit* a language in the background, to find its broken translations before a user does.

## Render a batch
Build the server and start it.

    stet build
    tmp/main --listen 127.0.0.1:7100

It speaks lines of JSON over TCP. It saves nothing, and each connection has its own catalogs, so keep your connection open. It has no sign-in or TLS, so run it on a private network.

Then run this Python program. It asks for three messages in Canadian French, and sends the catalogs that it has when the server asks for them.
```python
import json, socket

catalogs = {
    "en": {"messages": {"bye": "Goodbye, {name}"}},
    "fr": {
        "plurals": {"one": "i = 0,1"},
        "numbers": {"decimal": ","},
        "styles": {"rating": {"min_decimals": 1, "max_decimals": 1}},
        "messages": {
            "stars": {
                "text": "{n, plural, one {# étoile} other {# étoiles}}",
                "styles": {"n": "rating"},
            },
        },
    },
}
server = socket.create_connection(("127.0.0.1", 7100))

def send(**request):
    server.sendall(json.dumps(request).encode() + b"\n")

send(type="render", id="page", locale="fr-CA", fallback=["en"], deadline_ms=200, messages=[
    {"name": "stars", "values": {"n": 1.94}},
    {"name": "stars", "values": {"n": 1.96}},
    {"name": "bye", "values": {"name": "Zoé"}},
])
for reply in map(json.loads, server.makefile(encoding="utf-8")):
    if reply["type"] == "need_catalog" and reply["locale"] in catalogs:
        send(type="catalog", locale=reply["locale"], **catalogs[reply["locale"]])
    elif reply["type"] == "message":
        print(reply["index"], reply["locale"], reply["text"])
    elif reply["type"] == "done":
        break
```
The program never answers for fr-CA, so after 200 ms it prints this.
```text
0 fr 1,9 étoile
1 fr 2,0 étoiles
2 en Goodbye, Zoé
```
The second plural agrees with the 2,0 that the reader sees, and not with the 1.96 that was sent. French has no `bye`, so that whole sentence is in English.

## What's proved and what's tested
The proofs start once a request or a catalog has been read and stored, and end once an answer has been chosen. Reading and storing what you send, and getting the answer to you unchanged, are only tested.

### Proved
- **Plurals agree with the printed digits.** A number has the same digits throughout a sentence and its terms, and those digits choose its form, by CLDR's arithmetic. Digits in a prefix, a suffix or a cap's mark don't count. An exact branch is only said of a number that's shown as exactly that number, with no mark.
- **The number that's printed is the right one.** Unless it's capped, it's your value, scaled and rounded as its style says, with the right sign and decimal places.
- **A number is capped just when it would otherwise be shown as more than the cap.** It then prints as the cap and its mark, and takes the cap's form. No other number gets a mark, and nor does a list's length.
- **Numbers that print alike in one style take the same words.** Only a style's decimal places or its cap can make two numbers print alike, and a capped number never prints as an uncapped one does. Whether two characters look alike in a font isn't checked.
- **A printed date is the day and time that you sent, with the true weekday.** A date is accepted just when it's real and in one of the three forms. Finding a pattern's fields and their names is only tested.
- **A printed list has each item once, in order and unchanged,** with just its joining words between them. Its plural goes by how many items there are.
- **A sentence is worded from one catalog,** the one that the reply names, as src/wording.stet defines. A catalog that has the words is never passed over, except as `too_large`. What counts as too large, and which code a fault gets, are only tested.
- **The closest language is used.** A locale is passed over only if it can't render the message, has no catalog or has missed the deadline, and `skipped` names just those locales. A message fails only if all of them are passed over.
- **No message waits needlessly.** It waits only while its batch has a deadline, and only for a catalog that's closer than any that can render it. A batch stops waiting when the server sees that its own deadline has come. Setting deadlines and seeing them in time are only tested.
- **No message is answered twice, and `done` comes only when all are answered.** Each answer has its batch's id and its own index. That every batch does finish is only tested.
- **An audit's finding is real.** Rendering its values in the catalog that it names reaches its fault, or gives its `text`. If neither the audited locale nor a broader one has the message, the code is `missing_message`.
- **No input makes this program's own code index out of range or overflow a number,** apart from counters. The depth of its recursion and a few stated assumptions are checked as it runs.

### Only tested
- **Reading what you send** is tested on examples and on generated input. That includes which catalogs, styles and requests are faulty, that an empty translation changes nothing, and that a broken message doesn't spoil its batch.
- **Whole sentences** are compared with big-integer arithmetic, hand-written grammars of five languages and Python's dates.
- **Callbacks, the codes in `skipped` and the timing of replies** are compared with a plain model, on a simulated network. Deadlines on a busy or closing connection, including audits' deadlines, are tested on the built server.
- **That an audit finds every fault** is tested against a sweep of values, on generated translations. It's also only tested that it checks the closest catalog, and that a finding with a `text` is deserved and has the right `detail`.
- **The largest requests,** and that batches and audits never hold each other up for long, are tested on the built server.

`stet prove` checks the proofs, and `stet test --scripts` runs the tests. One check takes over a minute, so run it by hand, with `PROGRAM=tmp/main PORT=7101 slow/slow_reader.py`.

The rest of this page is the reference. NOTES.md has the rules that must always hold, and some finer points.

## The protocol
Each line is a JSON object with a `type`. Members marked `?` may be left out. An `id` is a string that no unfinished request is using.

| Request | Members | |
|-|-|-|
| `render` | `id`, `locale`, `messages`, `fallback?`, `deadline_ms?` | Renders a batch. Each message has a `name`, `values?` and a `locale?` of its own. |
| `catalog` | `locale`, and those under Catalogs | Supplies or replaces a catalog, whether or not it was asked for. |
| `no_catalog` | `locale` | Says that there's none, so that nothing waits for it. It drops one that was loaded, and has no reply. |
| `audit` | `id`, `locale`, `source`, `deadline_ms?` | Starts an audit. |
| `cancel` | `id` | Ends an audit. |

| Reply | Members | |
|-|-|-|
| `need_catalog` | `locale` | The callback. Answer it with `catalog` or `no_catalog`. If you don't, it isn't repeated for 5 s. |
| `loaded` | `locale` | The catalog is in use. |
| `message` | `id`, `index`, `locale`, `text`, `skipped` | A sentence, and the locale that it's in. |
| `failed` | `id`, `index`, `skipped` | No locale could render this message. |
| `unreadable` | `id`, `index`, `reason` | This message of the batch was malformed. |
| `done` | `id` | Each message has had one of those three replies. They come in any order, so go by `index`. |
| `finding` | `id`, `name`, `values`, `locale`, `code`, `detail`, `text?` | Values that reach a fault. |
| `partly_checked` | `id`, `name` | This message had too many paths to audit them all. |
| `audited` | `id`, `messages`, `findings`, `missing_catalogs`, `canceled` | The audit is over. |
| `refused` | `id?`, `locale?`, `reason` | The request wasn't carried out. The connection goes on. |
| `goodbye` | `reason` | The server is closing the connection, as it does after a line that isn't a request. |

### Values
A value is a string, a number, a date, a list, a boolean or null. A boolean acts as the string `"true"` or `"false"`, and null is no value.

Numbers are exact, so `1.0` keeps its decimal place. If your JSON library would change a number, send it as `{"number": "1.0"}`. A message with a value of `NaN` or `Infinity` is `unreadable`.

### Broken characters
In any string of a `render` request, bytes that aren't UTF-8 are read as U+FFFD, and the good characters around them are kept. Any other request with such bytes in a string is `refused`, so a catalog that was saved in Latin-1 is never shown garbled. A line that wouldn't be a request even with those bytes replaced gets `goodbye`.

### Fallback
A message tries its locale and the broader ones, and then each of `fallback` in the same way, as in fr-CA, fr, en. It passes over a catalog that can't render all of it. If it comes to one that you haven't sent, it waits for up to `deadline_ms`, which is 1000 by default. Waiting for catalogs costs little more than sending them first.

`skipped` gives a `locale`, a `code` and a `detail` for each reason that a catalog was passed over. The codes are `no_catalog`, `late_catalog`, `missing_message`, `bad_syntax`, `missing_term`, `term_cycle`, `bad_rules`, `bad_style`, `missing_value`, `wrong_value`, `missing_branch` and `too_large`.

A broader locale is a shorter tag, whatever its script, so zh-Hant falls back to zh before any of `fallback`. If your app has both Chinese scripts, call their catalogs zh-Hans and zh-Hant, and have none called zh.

### Deadlines
A message can wait past its deadline for two reasons, and so can an audit.
- The server first finishes the request that it's working on.
- A `catalog` or `no_catalog` that has reached the server by the deadline still counts, even behind up to 48 MiB of other requests. The server works through what's ahead of that line, whichever locale it's for.

Only a line's own `type` makes it a catalog, whatever its spacing and the order of its members. No id, name or value in another request puts a deadline off.

### Closing
If you close your sending side, or the server gets SIGTERM, waiting messages fall back at once. Audits get 30 s more in the first case, and are canceled in the second.

## Catalogs
A catalog takes nothing from a broader one. So a regional catalog needs its own rules, numbers, date names, styles and terms for the messages that it has.

Each member is optional. A faulty message, term, style or rule only breaks the messages that use it, but a catalog with faulty `numbers` is refused.

| Member | |
|-|-|
| `messages` | A template for each name, or `{"text": template, "styles": {value's name: style's name}}`. |
| `terms` | A template for each name. |
| `plurals`, `ordinals` | A CLDR rule for each form, such as `"few": "v = 0 and i % 10 = 2..4 and i % 100 != 12..14"`. A rule that's null counts as left out. A language with one form has `{}`. |
| `numbers` | `decimal` ("."), `group` (""), `group_size` (3), `higher_group_size` (2 gives 12,34,567), `min_grouping` (1), `minus` ("-") and `digits` ("0123456789"). |
| `date_names` | The names of months, weekdays and halves of the day. See Dates and lists. |
| `styles` | For each name, a style for a number, a date or a list. |

A message whose template is `""`, plainly or as its `text`, counts as left out, since that's what translation tools export when nobody has translated it. It falls back with `missing_message`, and an audit goes on as if it weren't there, in a source catalog too. A message that's meant to be blank can use an empty term: `"{-none}"`, with `"terms": {"none": ""}`.

### Templates
| In a template | |
|-|-|
| `{name}` | A value. |
| `{g, select, female {…} male {…} other {…}}` | A choice by text. With no value, it takes `other`. |
| `{n, plural, =0 {…} one {# …} other {# …}}` | A choice by number, or by a list's length, where `#` is that number. `selectordinal` uses `ordinals` instead. |
| `{-brand}`, `{-brand, case: genitive}` | A term. It sees its arguments and the message's values, and may use other terms. |
| `\{`, `\}`, `\#`, `\\` | Those characters. An apostrophe needs no escape. |

A choice that has no branch for a form or a gender takes its `other`, so the sentence only falls back if there's no `other` either.

### Numbers
A style is given to a value, and not to a placeholder as in ICU, so a number looks the same throughout a sentence and its terms. To show one in two ways, send it under two names.

A plural goes by the digits that are shown, as in "1 star" but "1.0 stars". So does an exact branch: `=1` doesn't match a number that's shown as 1.0, and `=0.00` isn't `=0`.

| In a number's style | |
|-|-|
| `min_decimals`, `max_decimals` | If neither is set, a number keeps the places that it was sent with. Halves round away from zero. |
| `scale` | A power of ten from -20 to 20, such as 2 for a percentage or -2 for cents. |
| `grouping` | Whether digits are grouped, which they are by default. |
| `prefix`, `suffix` | Text of at most 64 bytes, which may include digits and the catalog's symbols. |
| `cap`, `cap_mark` | See Caps. The mark is "+" by default. |

Once its defaults are filled in, a catalog's `numbers` is faulty in these cases, and the refusal names the members that clash.
- `decimal` and `group` are the same.
- `digits` has a character twice.
- `decimal`, `group` or `minus` contains a character of `digits`.

### Caps
Where there's no room for a long number, give its style a `cap`, and send the real number.
```json
{
  "plurals": {"one": "i = 1 and v = 0"},
  "styles": {"badge": {"cap": 99}},
  "messages": {
    "mail": {"text": "{n, plural, one {# new message} other {# new messages}}", "styles": {"n": "badge"}}
  }
}
```
That says "99 new messages" for 99, and "99+ new messages" for 250.

If a number is greater than the cap once it's scaled and rounded, the cap is printed in its place, and then the `cap_mark`. The cap isn't scaled. It has the catalog's digits, the style's grouping and just the places that `min_decimals` asks for, and it goes with its mark between the `prefix` and the `suffix`, as in "$500.00+" or "100+%". A negative number or a list's length is never capped.

The words go by the digits that are shown, so "99+" takes the form that 99 does. Print the number in that form's branch, or the reader won't see the mark. A capped number takes no exact branch, in a `plural` or a `selectordinal`, since "99+" isn't exactly 99.

A style is faulty in these cases.
- Its `cap` or `cap_mark` is null, or is outside the limits below.
- It has a `cap_mark` and no `cap`.
- It's a date's or a list's, and has either.
- Its mark would make a capped number print just as an uncapped one does. Only the catalog's `decimal` and then zeros can do that, in a style that sets neither count of decimals. With `{"cap": 99, "cap_mark": ".0"}`, 250 would look just like 99.0.

### Dates and lists
Send these as values, and not as text, so that they're worded in the sentence's language even when it falls back.
```json
{
  "plurals": {"one": "i = 1 and v = 0"},
  "date_names": {"EEE": ["Mon", "Tue", "Wed", "Thu", "Fri", "Sat", "Sun"], "a": ["AM", "PM"]},
  "styles": {
    "when": {"date": "E M/d/y 'at' h:mm a"},
    "all": {"list": {"between": ", ", "last": ", and ", "pair": " and "}}
  },
  "messages": {
    "trip": {
      "text": "{who} {who, plural, one {arrives} other {(# guests) arrive}} on {day}",
      "styles": {"who": "all", "day": "when"}
    }
  }
}
```
With the values `{"who": ["Ann", "Bo"], "day": {"date": "2027-01-08T14:05"}}`, that says "Ann and Bo (2 guests) arrive on Fri 1/8/2027 at 2:05 PM".

**A date** is `{"date": "2027-01-08"}`, and may end in a time, as `T14:05` or `T14:05:09`. Omitted seconds are 00. Its style holds a CLDR pattern, in which a run of one ASCII letter is a field.

| Fields | |
|-|-|
| `y`, `M`, `d`, `H`, `h` | The year, month, day, hour from 0 to 23, and hour from 1 to 12, unpadded. |
| `yy`, `MM`, `dd`, `HH`, `hh`, `mm`, `ss` | The same, and the minute and second, in two digits. `yy` is the year's last two. |
| `MMM`, `MMMM`, `LLL`, `LLLL` | The month's name, out of 12 from January. |
| `EEE`, `EEEE` | The weekday's name, out of 7 from Monday. `E` means `EEE`. |
| `a` | The half of the day, out of 2 from the morning. |

Digits are the catalog's, and are never grouped. Names come from the array that `date_names` has under the field. Other characters, and text between apostrophes, print as they are, and `''` is an apostrophe anywhere. The style is faulty if it has any other field, an unclosed apostrophe, or a field whose names are missing or aren't that many nonempty strings.

**A list** is an array of strings. In its style, `pair` joins exactly two items. In a longer list, `last` comes before the final item, and `between` elsewhere. `between` is required, `last` defaults to it, and `pair` defaults to `last`. An empty list prints as nothing. A `plural` goes by a list's length whatever its style, and `#` prints that length as a number with no style.

| Fault | Cause |
|-|-|
| `unreadable` | Any other date or array, or one that's past the limits below. |
| `bad_style` | Printing a date or a list with no style, or with a faulty one. A style that mixes kinds is faulty. |
| `wrong_value` | Printing a value, or counting a number, whose style is of another kind. A time field for a date with no time. Any choice on a date, or a `select` or `selectordinal` on a list. |

There are no time zones, so send the reader's own time. There's no calendar but the Gregorian. A joining word can't depend on the next item, as Spanish's "y" and "e" do.

## Audits
An audit compares a locale with its source, the language that it was translated from.
```json
{"type": "audit", "id": "check", "locale": "fr", "source": "en"}
```
It goes through the messages of both, with their broader locales. It takes the source's message to say which values the app sends, makes up examples for each branch of the translation, and renders them. Each fault is reported once for each message, as a `finding` with one of the codes under Fallback. A finding's `values` can be sent back as they are.

An audit runs in the background. While its connection is busy, the audits there share about a third of its time, in short turns. An audit may use a catalog that was sent after it, so wait for `audited` before you send another version.

A value is taken for a date or a list just when the source's message gives it that kind of style, so give a list one even if the source only counts it. An example date has a time just when the source's pattern shows one. Example lists reach each branch and plural form that a list can, and no other form is reported.

### Translations that render, but may be wrong
An audit has three more codes, which change no sentence. Each comes with the `text` that a user would read. Only an example that renders can show one, so mending a fault can bring more findings.

| Code | Cause |
|-|-|
| `uses_other` | The translation has no branch for one of its language's plural forms, or for a gender that the source has. Or it selects on a value that the source doesn't use. |
| `drops_style` | The source gives a value a number's style, and the translation prints it with none, as in "Zahle 1999 $" for "Pay $19.99". The example is one that prints it. |
| `drops_value` | The source prints a value somewhere, and the translation prints it nowhere, as in "Ihr Code" for "Your code is {code}". |

The last two are reported once for each message and value, with a `detail` that names the value. They aren't reported if the source's message is missing, has a faulty template, or is itself the one being checked.

Printing is `{name}`, or a `#` that stands for that value, in any branch or in any term that the message uses. Choosing by a value isn't printing it, and nor is printing a term's argument of the same name.

### What a clean audit doesn't show
- Unless a printed value is lost, an audit is silent on a blank branch or term, and on a plural or a gender that's left out.
- It's silent on an exact branch that its style can't show, and on a faulty source template.
- It trusts a translation's choice on a value that the source only prints.
- It never compares two styles, since languages may scale differently. Any style will do, even `{}`, so a wrong scale or a lost cap passes.
- A value that's printed in some branches isn't lost, even if no example can reach them. Nor is a list whose length is printed in place of its items.
- It tries only a sample of numbers. So it could miss a form of a very unusual rule, a form that several exact branches nearly hide, or a branch that needs decimals where one number has both a `plural` and a `selectordinal`.

An audit may also try values that the app never sends, so not every finding can reach a user.

## Limits
| | |
|-|-|
| A line | 4 MiB |
| A batch | 10,000 messages, 4 fallbacks and a deadline of 60 s |
| A number | 100 digits on each side of the point |
| A cap | A whole number from 1 to 999,999,999, and a mark of 1 to 64 bytes |
| A date | The years 0001 to 9999, times up to 23:59:59, and a pattern of 1 to 200 bytes |
| A list | 1,000 strings, and 64 bytes for each joining word |
| A sentence | 1 MiB, 10,000 steps, terms 16 deep and choices 32 deep |
| Names | 128 ASCII letters, digits, `_`, `-` or `.` in a template, and 8 arguments for a term |
| A plural rule | 500 bytes, apart from its samples |
| A connection | 32 MiB of catalogs, 16 audits and 10 minutes of silence. A pause of 60 s within a line ends it. It's cut off if it takes 1 GiB of memory. |
| Waiting | 1,000 batches or 16 MiB on a connection. Further ones fall back at once, as if their deadline were 0. |
| Not reading | A caller can send 48 MiB while it reads no replies. One that leaves the server stuck on a write for 60 s is cut off. |
| An audited message | 10,000 examples, 10,000 parts and branches, and 16 numbers or lists with plurals |

Connections share no limit on memory, so size the machine by how many you'll open. One with a full 32 MiB of catalogs takes about 470 MB if each message has a plural and a gender, and about 190 MB if they're plain sentences. Catalogs that are built to be costly can take it up to its limit of 1 GiB. A full 16 MiB of waiting batches takes about 100 MB more, or over 400 MB if their locales have eight subtags.
