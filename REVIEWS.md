# Reviews

## 2027-01-08, of 66276fa

I found two bugs. Neither gives a wrong `certain`.

I tried these on the built server:
- 1,000 animals in 40 made-up herds, with mud, look-alikes, lost zeros and two tags, following `next`
  and paging each reply, with and without `owner`. The true animal was never lost, no other was
  certain, and the counts added up.
- Odd owner, tag and marking cells, ditto marks, joined files, and each limit in README.md.
- A file cut short, emptied, removed, renamed over, changed with the same size and time, and reached
  through a link that was moved. Replies said `stale` until good lists were loaded.
- 3,000 junk requests, one of 65,000 bytes, and a reply sent back as a request.
- 10,000 animals in 4 MB. The slowest request took 0.5 s, and 16 of those at once took 2.4 s.

Below, each request begins `find 1`.

### Bugs

**1. `owner` silently hides a row whose owner cell is a long dash, or a curled `''`.**

    owner,tag,species,sex,color,markings
    Ana Ruiz,417,cattle,,,
    —,52,goat,,,

- Request: `owner=ruiz tag=[52]`.
- Right answer: `certain` of row 3, as it is with `-`, `''` or `”` in that cell. README.md says that a
  row could be anyone's if its owner is "just punctuation or ditto marks", and rule 10 in NOTES.md
  says that ditto marks never make an animal vanish without a word. NOTES.md's other rules name only
  ASCII punctuation and three ditto marks, but a list's writer is told no such thing.
- What it did: `unlisted 1 fit=0 shown=0 omitted=0`, and the log has no warning. `owner=ruiz` alone
  shows just row 2. The goat is also `unlisted` with `–` or `…`, and with the ditto marks `’’`, `‘’`,
  `„` and `″`.

**2. Two good files are refused once they're joined, if the second has a byte-order mark and quoted
headings.** Each of these loads by itself. `<BOM>` is the bytes EF BB BF.

    <BOM>"owner","tag","species","sex","color","markings"
    "Ana","417","cattle","","",""

    <BOM>"owner","tag","species","sex","color","markings"
    "Ben","52","goat","","",""

- Input: the two, one after the other, as `cat` joins them.
- Right answer: two animals, in rows 2 and 4, as there are without the quotes or without the marks.
  README.md says that files with the same columns can be joined, and allows for a byte-order mark.
- What it did: exited with 2, saying "an unquoted cell contains a quote, on line 3 (put the whole
  cell in quotes, …)", though every cell there is in quotes. If the second is added while the server
  runs, it's never loaded, and `tag=[52]` gives `unlisted` and `stale`.

### For the owner to decide

These follow the written rules, but could hurt someone. README.md's limits don't give the first five.

| Lists | Request | Reply |
|-|-|-|
| Ana's 417 has the markings `no horns, brand, or notch`. Ben has 411. | `tag=41? brand=no` | `certain` of Ben's. Ana's is taken to have a brand. |
| Ana's tag is `tan417` or `tag#417`, and isn't logged. Ben has 411. | `tag=[417]` | `certain` of Ben's |
| The only goat is 52, and the only sheep is listed with `none`. | `tag=yellow-417 species=goat`, or `tag=[???] species=sheep` | `certain`, with an `ignored` line, though the tag that was seen isn't that animal's |
| Ana's second row, goat 52, has `”` for its owner. Ben Okafor has 900. | `owner=okafor tag=[52]` | `certain`, with nothing to say that it's Ana's |
| 417 is under `Pat O’Neil`, and 52 under `Pat O'Neil`. | `owner=o'neil tag=[417]` | `unlisted`. Likewise, `owner=ruiz` finds Ana Ruiz but not `Ruiz–Tran`, with a long dash. |
| Ana Ruiz's second row, goat 52, has `same` or `n/a` for its owner. | `owner=ruiz tag=[52]` | `unlisted` |
| Ana's tag is `yel-417` or `0417`, or is 417 and 52 on two lines of a cell. Ben has 411. | `tag=[417]` | `certain` of Ben's |
| Ana's cow wears 417, but is listed as `93VAB2260` or `52; 63`. Ben has 411. | `tag=[417]` | `certain` of Ben's |
| Ana's white tag is printed `RED417`. Ben has 411. | `tag=41? tag-color=white` | `certain` of Ben's |
| Ana's 12-38 is listed as 1238. Ben has 12538. | `tag=[12?38]` | `certain` of Ben's |
| `" and brand` joins Ana's 417 to the row above, which is logged. Or the file is cut short in its last cell, so that her 417 is 41. Ben has 411. | `tag=[417]` | `certain` of Ben's |
| Ana has 417, and Ben 2477. | `owner=ana tag=41? right1=7` | `possible` with `fit=1`, no `next` and no reason. It's an open question in NOTES.md. |

## 2027-01-08, second review, of d011a2e

I looked where the review above didn't, and found two more bugs. Neither gives a wrong `certain`.

I tried these on the built server:
- 30,000 requests on 150 small herds, against a model in Python. They mixed false and clashing
  observations, `none`, `short`, `?`, two tags and `owner`. The verdict, counts, order, `next`,
  `alike=` and `unknown=` all agreed.
- 24 callers at once, with over 100,000 requests, while 9,000 animals were replaced every 1.7 s. No
  reply came from old lists without saying `stale`.
- A restart while busy, after SIGTERM and SIGKILL, a second server on the same port, and 50 SIGHUPs.
- A file that was touched, moved away and back, appended to for 30 s, or broken for 40 s and then
  mended. Also its folder replaced, and lists that come through a pipe.
- What spreadsheets and pasting leave: blank columns and rows, mixed line endings, dates for tags,
  and unseen characters. A ditto mark's warning still got through after 40,000 others.

### Bugs

**1. `owner` silently hides a row that the server itself shows under that very name, if its cell has
an unseen direction mark.** A name that's pasted from a contact list or a web page can bring these
with it. `<U+202A>` and `<U+202C>` are one character each.

    owner,tag,species,sex,color,markings
    Ana Ruiz,417,cattle,,,
    <U+202A>Ana Ruiz<U+202C>,52,goat,,,

- Request: `owner=ruiz tag=[52]`.
- Right answer: `certain` of row 3. Without `owner`, the reply is `certain` with
  `row 3 | Ana Ruiz | 52 | …`, where the name is byte for byte that of row 2. The rules for words
  don't mention such marks, but they aren't letters, and nobody can see that the names differ.
- What it did: `unlisted 1 fit=0 shown=0 omitted=0`, with nothing ignored and nothing logged.
  `owner=ana-ruiz` shows just row 2, so Ana would leave without her goat. The goat is also `unlisted`
  if `Ruiz` is followed by U+200E or U+200B, or if the cell is just U+200E, which is shown as `?`.

**2. Lists that come through a named pipe are `stale` for good, so nothing is ever certain.** This is
minor, since README.md speaks only of a file. Here a.csv has the headings and `Ben,411,cattle,,,`.

    mkfifo lists
    (sleep 1; cat a.csv > lists) &
    tmp/main --listen 127.0.0.1:4170 --animals lists

- Request: `tag=[411]`.
- Right answer: `certain`, as it is when the same lists are piped to `--animals /dev/stdin`, or else a
  refusal to start. README.md says that `stale` means changes that aren't loaded, and there are none.
- What it did: logged `1 animals are listed`, and replied `possible` with `fit=1` and
  `stale The lists have changes that aren't loaded yet.` It still did after 30 s and a SIGHUP.

### For the owner to decide

These follow the written rules, but could hurt someone. None is among README.md's limits, though the
first tag in the fourth row is akin to `417 418`. Only the last is logged or reported.

| Lists | Request | Reply |
|-|-|-|
| Ana's 417 is `dark red`. Ben's 411 is `black`. | `tag=41? color=black` | `certain` of Ben's. A shade counts for nothing, so `light-brown` also rules out `cream`. |
| Ana's 417 is `red`, and is covered in ash. Ben's 411 is `black`. | `tag=[417] color=gray` | `certain` of Ben's, with `alike=tag,color`, though Ana's whole tag was read rightly |
| A spreadsheet has turned Ana's tag 12-38 into the date `Dec-38`. Ben has 12-88. | `tag=[12-38]` | `certain` of Ben's |
| Ana's tag cell is `yellow417 green52`, or `415-420` for six cows, or `417L` for the left ear. Ben has 411. | `tag=[417]` | `certain` of Ben's |
| Ana's 417 has the markings `horns, removed in May`. Ben has 411. | `tag=41? horns=no` | `certain` of Ben's |
| Ana's tag cell is `417, yellow`. Ben's cow has 52. | `tag=[417] tag-color=green` | `certain` of Ana's. Her cell is taken as two tags, one of which fits any reading, so `tag=[52] species=cow` is also only `possible`. |
| The only animal is Ben's heifer, 411. | `tag=41? species=bull`, or `tag=41? sex=ewe` | `certain` that the bull, or the ewe, is that heifer |
| Ana has 417. | `tag=tan-417`, `tag=417-torn`, `tag=41x` or `tag=mud?` | `unlisted`, with nothing ignored. In a list, the first two would be remarks. |
| 417 is under `Muñoz`. 52 is under `MUÑOZ`, or `Muñoz` with its tilde as a separate character. | `owner=muñoz tag=[52]` | `unlisted` |
| Two good files are joined with `cat`, and the first has no line break at its end. | | Refused, with "a row has a different number of cells than the header" |
