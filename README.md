# Muddy Ear Tag Lookup

A UDP server that identifies evacuated cattle, sheep and goats from partly readable tags and rough
descriptions, and names the most useful thing to check next.

    stet build
    tmp/main --listen 127.0.0.1:4170 --animals animals.csv

To serve handhelds, listen on the machine's address on the fairground's network. Anyone on that
network may ask. There's no sign-in or encryption, so keep it off the internet.

## A lookup

In bash, with the sample lists above:

    $ exec 3<>/dev/udp/127.0.0.1/4170
    $ ask() { echo "$1" >&3; dd bs=1200 count=1 status=none <&3; }
    $ ask 'find 1 tag=41? species=cow color=chestnut'
    possible 1 fit=3 shown=3 omitted=0
    next right1 Wipe the tag clean. What is character 1 from the right? Count only letters and digits. Say short if it has fewer, or none if there's no tag.
    row 2 | Ana Ruiz | 417 | cattle | cow | red | white face, horns
    row 3 | Ana Ruiz | 411 | cattle | heifer | dark red | white face
    row 5 | Ben Okafor | 2477 | cattle | cow | brown | polled | alike=tag,color
    $ ask 'find 2 tag=41? species=cow color=chestnut right1=1'
    certain 2 fit=1 shown=1 omitted=0
    row 3 | Ana Ruiz | 411 | cattle | heifer | dark red | white face
    $ ask 'find 3 tag=[426] species=steer tag-color=yellow other-tag=2260]'
    certain 3 fit=1 shown=1 omitted=0
    row 4 | Ana Ruiz | yellow 426; metal 93VAB2260 | cattle | steer | black | polled, brand

When an owner comes to the gate, look through that owner's list, and check an animal against it:

    $ ask 'find 4 owner=okafor'
    possible 4 fit=2 shown=2 omitted=0
    next sex Is it female or male?
    row 5 | Ben Okafor | 2477 | cattle | cow | brown | polled
    row 6 | Ben Okafor | 2503 | cattle | bull | black and white | belt
    $ ask 'find 5 owner=okafor tag=[247? species=cow'
    certain 5 fit=1 shown=1 omitted=0
    row 5 | Ben Okafor | 2477 | cattle | cow | brown | polled

## Requests

A request is one datagram of up to 512 bytes: `find ID FIELD=VALUE …`. The id is up to 16 letters
and digits, and comes back in the reply. The server remembers nothing between requests, so send all
that's been seen each time, and send it again if no reply comes. Every field is optional.
`tag`, `rightN` and `tag-color` all describe one tag, the one in hand.

| Field | Value |
|-|-|
| `tag` | What can be read, anywhere on the tag. `?` is one unreadable character, `*` is any number, and `[` and `]` are the tag's edges: `47`, `4?7`, `[4*7`, `[417]`. It may be given several times. `none` means that the animal has no tag. Other letters with no digit, `?`, `*` or bracket are ignored, as `mud` is, so send a state's code as `ca*` or `[ca`. A reading is also ignored if a whole run of its letters is a tag color, as in `yellow-417`. |
| `right1` to `right20` | One character that was read for sure, counting only letters and digits from the right. `short` means that the tag doesn't have that many, and `none` that there's no tag. |
| `tag-color` | One of `white`, `yellow`, `orange`, `red`, `pink`, `purple`, `blue`, `green`, `black` and `metal`. Tags fade, so neighbors among the first eight are alike. `none` means `tag=none`. |
| `other-tag` | A reading of a second tag, written as for `tag`, but given just once. `none` means that there's no second tag, and rules nothing out. |
| `species` | `cattle`, `sheep`, `goat`, or a word such as `calf` or `ewe` |
| `sex` | `female`, `male`, `f`, `m`, or a word such as `heifer` or `wether` |
| `color` | One or more everyday names, as in `dark-red/white` or `chestnut`. Ash can make any coat gray, so gray is alike with every color. A coat with the word `dark` is alike with any that has black, and one with `light` or `pale` with any that has white. That goes for the lists' colors too. |
| `horns` `white-face` `black-face` `belt` `spots` `blaze` `star` `socks` `beard` `docked-tail` `brand` `wattles` `ear-notch` | `yes` or `no` |
| `owner` | Whole words of an owner's name, in any order, as in `ruiz` or `ana-ruiz`. A word is a run of letters, with their accents, and numerals, in any script. Invisible formatting characters are dropped, and everything else separates words. Case makes no difference, nor does how an accent is stored, but `n` isn't `ñ`. The reply is then about that owner's animals, and any whose owner isn't listed. A name that no row matches is ignored. |
| `skip` | How many candidates to pass over, to see those that a reply left out |

A value of just `?` means "I can't tell", and the server then asks for something else.

## Replies

A reply is one datagram of up to 1,200 bytes, with these lines in this order.

| Line | When |
|-|-|
| `VERDICT ID fit=N shown=N omitted=N` | Always. The verdict is `certain`, `possible`, or `unlisted` if nothing fits. With `owner`, the counts and `unlisted` go by that owner's animals. |
| `stale …` | The lists' file has changes that aren't loaded. Nothing is certain until they are. |
| `ignored FIELD=VALUE …` | Those fields weren't understood, and ruled nothing out. An ignored reading can keep a match from being certain. |
| `next FIELD QUESTION` | There are several candidates. Add the answer as that field. If no other check would help, it's `other-tag` when that's unanswered and a candidate lists two tags, and otherwise `none`. |
| `row N \| owner \| tag \| species \| sex \| color \| markings` | For each candidate shown, likeliest first. `alike=…` follows with the fields that were only similar, and `unknown=…` with those that the row can't confirm. |

A malformed request gets just `error ID MESSAGE`.

A *pairing* takes one of a row's tags as the one in hand, and the other, if any, as the second. A row fits
if nothing differs in some pairing, and it's still one candidate. Its place in the order, `alike=` and
`unknown=` come from the pairing that fits best.

The verdict is `certain` when just one animal fits, and something that was seen agrees with its row.
Once a character has been read in `tag`, `rightN` or `other-tag`, at least one that was read also has to
fall on the very same character of the listed tag that it's paired with, in some pairing that fits and
some way that the reading fits. A look-alike or a lost zero
doesn't count, and a row whose tag is blank, just a color or not understood is then only `possible`. `?`, `none`,
`short` and ignored fields read no character. After `short` for `right2` or beyond, a row that's listed
with no tag is only `possible`, unless the request also says that there's no tag.

Nothing is certain while an ignored `tag`, `other-tag` or `rightN` value has a digit, 0 to 9, so send
`tag=yellow-417` again as `tag=417 tag-color=yellow`. While any `tag` value is ignored, a row that's listed
with `none` is only `possible`. The rest of the reply is as it would be without that field.

A name isn't something seen on the animal, so it never makes a match certain. If someone else's animal
fits too, an owner's only candidate is just `possible`. Ask again without `owner` to see them all, and
what would tell them apart.

**A stray whose tag resembles a listed one can still be taken for that animal, even with `certain`.**
The server only knows the animals that are listed.

## The owners' lists

They go in one UTF-8 CSV file like [animals.csv](animals.csv), with a row for each animal and the
columns `owner`, `tag`, `species`, `sex`, `color` and `markings`. Other columns are never sent. Give
each whole tag just as it's printed, or `none`, and leave blank what isn't known. Files with the same
columns in the same order can be joined: a row that repeats the six headings, apart from case, surrounding
spaces and a byte-order mark, is passed over and keeps its row number. A byte-order mark at the start of
any row is passed over too.

The file may have 10,000 animals and 4 MiB, and the server takes up changes within a few seconds. It's
safest to rename a new file over the old one. A file that's written in place may be loaded half-written if
its writer stalls, and a match can then be wrongly certain. After a change that keeps both its size and
its time, replies say `stale` until the file is saved again or the server gets SIGHUP.

An owner's name is read as the `owner` field is. A row could be anyone's if that cell has no words apart
from `unknown` and `owner`, as when it's blank, a dash or a ditto mark.

A tag may have its color at its start or end, as in `yellow 417`, `417-Red` or `green417`, or be just a
color if its characters aren't known. A cell may give two tags, separated by a semicolon, or by a comma
or slash with a space after it: `yellow 417; metal 93VAB2260`. But `417, yellow` and `yellow / 417` are one
yellow tag, so a second tag that's known only by its color needs a semicolon: `417; yellow`. A cell with
three or more parts, with `none` beside a tag or color, or with any part that isn't understood is logged,
and is wholly unknown.

Don't type `"` as a ditto mark, since in CSV two of them join their rows. A file is refused if any cell,
in any column, holds a line break and begins, spaces aside, with a comma or a line break. The message
gives the line. Other cells may have line breaks, so a mark with words after it, as in `" and brand`, can
still join rows. A row is logged as a warning of that if its cells hold a line break and a whole row's commas.

A marking may be denied, as in `no horns`. Commas and semicolons end a phrase of markings, and within
a phrase `and`, `/`, `&` and `+` join parts. A phrase counts only if every part is understood, and no
part that begins with `no` is followed by one that doesn't. Otherwise the whole phrase is shown but
not matched, and the cell's other phrases still count. So `white face and polled` and
`no horns and no brand` count, while `black and white face` and `no horns and brand` don't.

## Limits

These can end in `certain` of the wrong animal:

- A tag in hand that the owner didn't list can rule its animal out, so begin with the large plastic one.
- A color other than gray can still rule its animal out, as `color=black` does a `red` cow that's covered in soot.
- A row with two tags doesn't allow for a third.
- A color's name at either end of a listed tag is always its color, even if it's really printed there.
- An abbreviation, as in `yel-417`, is taken as printed.
- A note in a tag cell or a reading can be taken as printed: `tag417`, `417L`, `415-420`, a spreadsheet's `Dec-38`, or `tag=417-torn`.
- Markings are read phrase by phrase, so `no horns, brand` says that there's a brand, and `horns, removed in May` that there are horns.
- `species=bull` says nothing of sex, nor `sex=ewe` of species.
- Digits that are ignored in a field other than `tag`, `other-tag` or `rightN` don't stop `certain`, as in `tag-color=yellow-417` or a misspelled `tga=417`.
- A ditto mark with words after it is only logged.
- `417 418` in a list is one tag, 417418.
- A list that leaves out a printed dash, or adds zeros that aren't printed, can rule its animal out. `tag=[12?38]` rules out a listed 1238, and `tag=[47]` a listed 047.
- A file that has lost whole rows is trusted, since it looks like animals going home.

And there are these others:

- A place past every candidate's listed tag is never asked for, though it could help if a candidate's tag is unknown.
- The next check takes each candidate's answer from its best pairing, so it can miss one that would only help if the other tag is in hand.
- `owner` leaves out a row that spells the name another way, or has a word such as `same` or `n/a` in its place. So ask without it before you take an animal for a stray.
- A control character in an owner cell separates words, so one in the middle of `Ruiz` hides that row from `owner=ruiz`.
- `certain` of a row that could be anyone's doesn't say whose it is.
- Files to be joined must end in a line break.
- Lists from a named pipe may stay `stale`.

## What's proved, and what's tested

These are proved of the lists and the request as they were read, so a field that was ignored counts as
not seen, except where they say otherwise. Those about true observations hold only if the tag in hand is listed just as it's printed,
apart from lost zeros. The limits above say what can happen if it isn't.

**The candidates**
- With no name, or one that no row matches, the candidates are exactly the animals that fit.
- With a name that some row matches, they're exactly those that fit and are listed under that name or under nobody. No other owner's row is shown.
- They're in order of their points, and each has the points of its best pairing. A feature that the owner didn't list neither adds points nor takes any away. How many the other features get is only tested.

**A certain match**
- A match is certain only when no other animal fits, whoever owns it. That something seen must also agree with its row, so that a name alone isn't enough, is only tested.
- Once a character of either tag has been read, a match is certain only if one that was read is really on the listed tag that it's paired with. For `rightN`, it's in the place that was read. For `tag` and `other-tag`, its place is only tested.
- After `short` for `right2` or beyond, a match is never certain for an animal that's listed with no tag, unless it was also seen to have none.
- No reply says `certain` while an ignored field has a tag's digits, or says it of a row that's listed with no tag while a `tag` field is ignored. Which fields those are is only tested.

**What fits**
- Whichever of an animal's listed tags is in hand, true observations of its tags never rule it out. That allows for any amount of mud, a `?` for a dash, look-alikes in `tag` and `other-tag`, a color that has faded to its neighbor, and a second tag that wasn't listed.
- A true `rightN` answer never rules an animal out. Nor does seeing that it has no tag. That `short` then rules nothing out is only tested.
- Whatever fits an all-digit tag listed with its leading zeros also fits it listed without them.
- A row's two tags fit just when one of them fits all that was seen of the tag in hand, and the other fits `other-tag`.
- A tag's listed color fits just itself and its neighbors among the first eight.
- Two coats are alike exactly when the server's table calls a color of each similar, or one is dark and the other has black, or one is light and the other has white. Neither then rules the other out.
- Color never rules an animal out if the coat that was seen, or the listed one, has gray.
- An animal that fits would still fit if its owner had left features out, or the volunteer had made fewer observations. The owner may leave out a tag's color or all its characters, but not one of two whole tags.

**The next check**
- No untried check scores higher than the one that's chosen, by the measure in [NOTES.md](NOTES.md). The exception is a place past every candidate's tag in hand, which is never asked for.
- In that score, an answer rules a candidate out just when sending it would.
- `next` is `other-tag` or `none` only if no other untried check would tell two candidates apart, taking each one's answer from its best pairing. It's then `other-tag` just when that's untried and some candidate lists two tags.

**A reply's text**
- Its first line has the lookup's verdict and the request's id. `fit` is the number of candidates, `shown` is the number of `row` lines, and `omitted` is the rest.
- Its rows are the candidates after `skip`, in order and with no gaps, and there's at least one if any is left. No cell or ignored field can add a row.
- A handheld that keeps skipping the rows that it has seen is shown each candidate once, as long as the lists, its observations and the name stay the same.
- If there are several candidates, it asks for the check that was chosen for all of them, shown or not.

It's also proved that every datagram the server sends has at most 1,200 bytes, errors included, and
that reading a request never panics, whatever its bytes. The other proofs are about lookups that
finish. Overflow and a lookup's time are checked as it runs, and a failure there ends only that request.

These are only tested:
- What the words in lists and requests are taken to mean, including a cell's tags and their colors, a coat's colors and shade, which phrases of markings count, how a name is split into words, that its case, dashes, apostrophes and invisible characters make no difference, which owner cells name nobody, and which checks a request has tried.
- That a name which no row matches is reported.
- Finding ditto marks, byte-order marks and repeated headings in the file.
- Which characters and colors look alike. That's a judgment, in src/tag_match.stet and src/coat.stet, and the proofs take it as given. The tests have every pair and every everyday word.
- How ties between candidates or checks are broken, how a row's cells, `alike=` and `unknown=` are worded, how many rows go in a reply, and the rest of a reply's text.
- That the server looks in the lists that it has loaded, and sends the reply to the handheld that asked.
- Noticing that the file has changed, which is what keeps a match from being certain until it's loaded.
- That no datagram stops the server, that one address can't hold up the others, and the limits on a sender's pace, on how many lookups run at once, on a request's wait and on the file's size.

test/real_size.py sends from 127.0.0.2 to 127.0.0.7, which need loopback aliases on a Mac.
