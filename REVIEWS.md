# Reviews

## 2027-01-08, of 66276fa

I found two bugs. Neither gives a wrong `certain`.

I tried these on the built server:
- 1,000 animals in 40 made-up herds, with mud, look-alikes, lost zeros and two tags, following `next`
  and paging each reply, with and without `owner`. The true animal was never lost, no other was
  certain, and the counts added up.
- Odd owner, tag and marking cells, ditto marks, joined files, and each limit in README.md.
- A file cut short, emptied, removed, renamed over, changed with the same size and time, and reached
  through a link that was moved. Replies said `stale` until good lists were loaded.
- 3,000 junk requests, one of 65,000 bytes, and a reply sent back as a request.
- 10,000 animals in 4 MB. The slowest request took 0.5 s, and 16 of those at once took 2.4 s.

Below, each request begins `find 1`.

### Bugs

**1. `owner` silently hides a row whose owner cell is a long dash, or a curled `''`.**

    owner,tag,species,sex,color,markings
    Ana Ruiz,417,cattle,,,
    —,52,goat,,,

- Request: `owner=ruiz tag=[52]`.
- Right answer: `certain` of row 3, as it is with `-`, `''` or `”` in that cell. README.md says that a
  row could be anyone's if its owner is "just punctuation or ditto marks", and rule 10 in NOTES.md
  says that ditto marks never make an animal vanish without a word. NOTES.md's other rules name only
  ASCII punctuation and three ditto marks, but a list's writer is told no such thing.
- What it did: `unlisted 1 fit=0 shown=0 omitted=0`, and the log has no warning. `owner=ruiz` alone
  shows just row 2. The goat is also `unlisted` with `–` or `…`, and with the ditto marks `’’`, `‘’`,
  `„` and `″`.

**2. Two good files are refused once they're joined, if the second has a byte-order mark and quoted
headings.** Each of these loads by itself. `<BOM>` is the bytes EF BB BF.

    <BOM>"owner","tag","species","sex","color","markings"
    "Ana","417","cattle","","",""

    <BOM>"owner","tag","species","sex","color","markings"
    "Ben","52","goat","","",""

- Input: the two, one after the other, as `cat` joins them.
- Right answer: two animals, in rows 2 and 4, as there are without the quotes or without the marks.
  README.md says that files with the same columns can be joined, and allows for a byte-order mark.
- What it did: exited with 2, saying "an unquoted cell contains a quote, on line 3 (put the whole
  cell in quotes, …)", though every cell there is in quotes. If the second is added while the server
  runs, it's never loaded, and `tag=[52]` gives `unlisted` and `stale`.

### For the owner to decide

These follow the written rules, but could hurt someone. README.md's limits don't give the first five.

| Lists | Request | Reply |
|-|-|-|
| Ana's 417 has the markings `no horns, brand, or notch`. Ben has 411. | `tag=41? brand=no` | `certain` of Ben's. Ana's is taken to have a brand. |
| Ana's tag is `tan417` or `tag#417`, and isn't logged. Ben has 411. | `tag=[417]` | `certain` of Ben's |
| The only goat is 52, and the only sheep is listed with `none`. | `tag=yellow-417 species=goat`, or `tag=[???] species=sheep` | `certain`, with an `ignored` line, though the tag that was seen isn't that animal's |
| Ana's second row, goat 52, has `”` for its owner. Ben Okafor has 900. | `owner=okafor tag=[52]` | `certain`, with nothing to say that it's Ana's |
| 417 is under `Pat O’Neil`, and 52 under `Pat O'Neil`. | `owner=o'neil tag=[417]` | `unlisted`. Likewise, `owner=ruiz` finds Ana Ruiz but not `Ruiz–Tran`, with a long dash. |
| Ana Ruiz's second row, goat 52, has `same` or `n/a` for its owner. | `owner=ruiz tag=[52]` | `unlisted` |
| Ana's tag is `yel-417` or `0417`, or is 417 and 52 on two lines of a cell. Ben has 411. | `tag=[417]` | `certain` of Ben's |
| Ana's cow wears 417, but is listed as `93VAB2260` or `52; 63`. Ben has 411. | `tag=[417]` | `certain` of Ben's |
| Ana's white tag is printed `RED417`. Ben has 411. | `tag=41? tag-color=white` | `certain` of Ben's |
| Ana's 12-38 is listed as 1238. Ben has 12538. | `tag=[12?38]` | `certain` of Ben's |
| `" and brand` joins Ana's 417 to the row above, which is logged. Or the file is cut short in its last cell, so that her 417 is 41. Ben has 411. | `tag=[417]` | `certain` of Ben's |
| Ana has 417, and Ben 2477. | `owner=ana tag=41? right1=7` | `possible` with `fit=1`, no `next` and no reason. It's an open question in NOTES.md. |
