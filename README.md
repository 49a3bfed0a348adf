# Muddy Ear Tag Lookup

After an evacuation, a fairground holds hundreds of other people's cattle, sheep and goats. This UDP
server helps volunteers find out whose they are. A volunteer sends what can be read of an ear tag,
with a rough description. The server replies with the animals in the owners' lists that fit, which
are the *candidates*, and the most useful thing to check next.

**A stray whose tag resembles a listed one can still be taken for that animal, even with `certain`.**
The server only knows the animals that are listed.

## Running a lookup

Build the server, and start it with the sample lists:

    stet build
    tmp/main --listen 127.0.0.1:4170 --animals animals.csv

The server keeps its terminal until you stop it with Ctrl-C, so open a second one, and ask in bash:

    $ exec 3<>/dev/udp/127.0.0.1/4170
    $ ask() { echo "$1" >&3; dd bs=1200 count=1 status=none <&3; }
    $ ask 'find 1 tag=41? species=cow color=chestnut'
    possible 1 fit=3 shown=3 omitted=0
    next right1 Wipe the tag clean. What is character 1 from the right? Count only letters and digits. Say short if it has fewer, or none if there's no tag.
    row 2 | Ana Ruiz | 417 | cattle | cow | red | white face, horns
    row 3 | Ana Ruiz | 411 | cattle | heifer | dark red | white face
    row 5 | Ben Okafor | 2477 | cattle | cow | brown | polled | alike=tag,color

Three animals fit. Wipe the tag, and ask again with the answer added:

    $ ask 'find 2 tag=41? species=cow color=chestnut right1=1'
    certain 2 fit=1 shown=1 omitted=0
    row 3 | Ana Ruiz | 411 | cattle | heifer | dark red | white face

When an owner comes to the gate, check an animal against that owner's list:

    $ ask 'find 3 owner=okafor tag=[247? species=cow'
    certain 3 fit=1 shown=1 omitted=0
    row 5 | Ben Okafor | 2477 | cattle | cow | brown | polled

To serve handhelds, listen on the machine's address on the fairground's network. There's no sign-in
or encryption, so anyone there may ask. Keep it off the internet.

## What to send

A request is one datagram of up to 512 bytes: `find ID FIELD=VALUE …`. The id is up to 16 letters
and digits, and comes back in the reply. The server remembers nothing, so send all that you've seen
each time, and send it again if no reply comes. Every field is optional, and `?` means "I can't tell".

| Field | Value |
|-|-|
| `tag` | What you can read of the tag in hand, or `none` |
| `rightN` | That tag's Nth character from the right, read for sure |
| `tag-color` | That tag's color |
| `other-tag` | What you can read of a second tag, or `none` |
| `species` | `cattle`, `sheep`, `goat`, or a word such as `calf` |
| `sex` | `female`, `male`, `f`, `m`, or a word such as `heifer` |
| `color` | The coat, as in `chestnut` or `dark-red/white` |
| `horns` `white-face` `black-face` `belt` `spots` `blaze` `star` `socks` `beard` `docked-tail` `brand` `wattles` `ear-notch` | `yes` or `no` |
| `owner` | Whole words of a name, in any order, as in `ana-ruiz` |
| `skip` | How many candidates to pass over, to see the rest |

A reading may lie anywhere on the tag. Write `?` for one unreadable character, `*` for any number of
them, and `[` or `]` for the tag's edge, as in `4?7` or `[4*7]`. You can give `tag` several times.
Letters alone are ignored, so send a state's code as `ca*`. The color has its own field, so send
`tag=417 tag-color=yellow`, and not `tag=yellow-417`.

For `right1` to `right20`, count only letters and digits. Say `short` if the tag doesn't have that
many, or `none` if there's no tag.

A tag may be white, yellow, orange, red, pink, purple, blue, green, black or metal. Tags fade, so
neighbors among the first eight are alike. Ash can make any coat gray, so gray is alike with every
coat. A `dark` coat is alike with one that has black, and a `light` or `pale` one with one that has white.

With `owner`, the whole reply is about that owner's animals, and any whose owner isn't listed. A name
that no row matches is ignored.

## Reading a reply

A reply is one datagram of up to 1,200 bytes. Its first line gives the verdict and the id, and counts
the candidates that fit, are shown and were left out.

- `certain` means that just one listed animal fits, and something that you saw agrees with its row.
- `possible` means that several fit, or that too little confirms the only one.
- `unlisted` means that none fits.

Other lines may follow, in this order.

- `stale` says that the lists' file has changes that aren't loaded. Nothing is certain until they are.
- `ignored` gives the fields that weren't understood. They ruled nothing out, but an ignored reading can keep a match from being certain.
- `next FIELD QUESTION` comes when there are several candidates. Add your answer as that field. `next none` means that no check would help.
- Each `row` is a candidate, likeliest first, with its owner, tag, species, sex, color and markings. `alike=` names the fields that were only similar, and `unknown=` those that the row can't confirm.

A malformed request gets just `error ID MESSAGE`.

A name alone never makes a match certain. If someone else's animal fits too, an owner's only candidate
is just `possible`, so ask again without `owner` to see them all.

## The owners' lists

The lists go in one UTF-8 CSV file like [animals.csv](animals.csv), of up to 10,000 animals and 4 MiB.
It has a row for each animal, and the columns `owner`, `tag`, `species`, `sex`, `color` and `markings`.
Other columns are never sent. Files with the same columns in the same order can be joined, headings
and all. The server takes up changes within a few seconds, and it's safest to rename a new file over
the old one.

Leave blank what isn't known, and don't type `"` as a ditto mark, since in CSV two of them join their
rows. Separate markings with commas, as in `white face, no horns`.

Give each whole tag just as it's printed, or `none`. Its color may come before or after it, as in
`yellow 417`, or stand alone. Separate two tags with a semicolon, or with a comma or slash and then a
space. But `417, yellow` is one yellow tag, so write `417; yellow` for two.

Nobody knows which of two tags a volunteer is holding, so the server tries both ways. Each way is a
*pairing*. A row fits if nothing differs in some pairing, and it's still one candidate. Its *best*
pairing is the one that agrees most with what was seen.

[NOTES.md](NOTES.md) has the finer rules.

## Limits

These can end in `certain` of the wrong animal:

- A tag in hand that the owner didn't list can rule its animal out, so begin with the large plastic one.
- A color other than gray can rule its animal out, as `color=black` does a `red` cow that's covered in soot.
- `species=bull` says nothing of sex, nor `sex=ewe` of species.
- Digits that are ignored in a field other than `tag`, `other-tag` or `rightN` don't stop `certain`, as in `tag-color=yellow-417` or a misspelled `tga=417`.
- A row with two tags doesn't allow for a third, and `417 418` in a list is one tag, 417418.
- A color's name at either end of a listed tag is always its color, even if it's really printed there.
- An abbreviation, as in `yel-417`, is taken as printed. A note can be too, as in `tag417`, `417L`, `415-420`, a spreadsheet's `Dec-38`, or `tag=417-torn`.
- A list that leaves out a printed dash, or adds zeros, can rule its animal out. `tag=[12?38]` rules out a listed 1238, and `tag=[47]` a listed 047.
- Markings are read phrase by phrase, so `no horns, brand` says that there's a brand, and `horns, removed in May` that there are horns.
- A ditto mark with words after it can still join rows, and is only logged.
- A file that has lost whole rows is trusted, since it looks like animals going home.
- A file that's written in place may be loaded half-written if its writer stalls.

There are also these:

- `owner` leaves out a row that spells the name another way, or has a word such as `same` or `n/a` in its place. So ask without it before you take an animal for a stray.
- A control character in an owner cell separates words, so one in the middle of `Ruiz` hides that row from `owner=ruiz`.
- `certain` of a row that could be anyone's doesn't say whose it is.
- A place past every candidate's listed tag is never asked for, though it could help if a candidate's tag is unknown.
- The next check takes each candidate's answer from its best pairing, so it can miss one that would only help if the other tag is in hand.
- Files to be joined must end in a line break.
- After a change that keeps the file's size and time, replies say `stale` until it's saved again or the server gets SIGHUP. Lists from a named pipe may stay `stale`.

## What's proved

These are proved of the lists and the request as the server read them, so an ignored field counts as
not seen unless they say otherwise. Those about true observations hold only if the tag in hand is
listed just as it's printed, apart from leading zeros that the list lost.

**A certain match**
- A match is certain only when no other animal fits, whoever owns it.
- Once a character of either tag has been read, a match is certain only if one that was read is really on the listed tag that it's paired with. For `rightN`, it's in the place that was read.
- After `short` for `right2` or beyond, an animal that's listed with no tag is never certain, unless it was also seen to have none. Nor is it while a `tag` field is ignored.
- Nothing is certain while an ignored `tag`, `other-tag` or `rightN` field has a digit in its value.

**The candidates**
- They're exactly the animals that fit. With a name that some row matches, they're exactly those that fit and are listed under that name or under nobody.
- They're in order of the points that they get for agreeing, each in its best pairing. A feature that the owner didn't list neither adds points nor takes any away.

**What fits**
- Whichever listed tag is in hand, true observations of an animal's tags never rule it out. That allows for mud, a `?` for a dash, look-alikes in `tag` and `other-tag`, a color that has faded to its neighbor, and a second tag that wasn't listed. Nor does seeing no tag.
- Whatever fits an all-digit tag listed with its leading zeros also fits it listed without them.
- A row's two tags fit just when one fits all that was seen of the tag in hand, and the other fits `other-tag`.
- A tag's listed color fits just itself and its neighbors among the first eight.
- Two coats are alike exactly when the server's table calls a color of each similar, or their shades match as described above. Neither then rules the other out, and nor does a coat with gray.
- An animal that fits would still fit if the volunteer had seen less, or its owner had listed less, short of leaving out one of two whole tags.

**The next check**
- No untried check scores higher than the chosen one, by the measure in NOTES.md, apart from a place past every candidate's tag in hand. In that score, an answer rules a candidate out just when sending it would.
- `next` is `other-tag` or `none` only if no other untried check would tell two candidates apart, going by their best pairings. It's then `other-tag` just when that's untried and some candidate lists two tags.

**A reply**
- Its first line has the lookup's verdict, the request's id and the true counts.
- Its rows are the candidates after `skip`, in order, and there's at least one if any is left. No cell or ignored field can add a row. So paging shows each candidate once, if the lists, the observations and the name stay the same.
- With several candidates, it asks for the check that was chosen for all of them, shown or not.
- Every datagram that's sent has at most 1,200 bytes, and reading a request never panics.

The other proofs are about lookups that finish. Overflow and a lookup's time are checked as it runs,
and a failure there ends only that request.

## What's only tested

- What the words in lists and requests mean is only tested. That includes tags, colors, markings and names, which field a name stands for, and which checks a request has tried.
- So is finding ditto marks, byte-order marks and repeated headings, and noticing that the file has changed.
- Which characters and colors look alike is a judgment, which the proofs take as given. The tests have every pair and every everyday word.
- Only tests show that `certain` needs something seen to agree, so that a name isn't enough, and that the character which confirms `tag` or `other-tag` is in its right place.
- Only tests show that `short` rules nothing out once no tag was seen, and that a name which no row matches is reported.
- They also cover how many points a feature gets, how ties are broken, how many rows go in a reply, and the rest of its wording.
- The server around the lookup is only tested. It uses the lists that it has loaded, and replies to the handheld that asked. No datagram stops it, one address can't hold up the others, and it limits pace, waiting, lookups at once and the file's size.

`stet prove` checks the proofs, and `stet test --scripts` runs the tests. test/real_size.py sends from
127.0.0.2 to 127.0.0.7, which need loopback aliases on a Mac.
