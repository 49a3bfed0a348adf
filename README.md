# Muddy Ear Tag Lookup

A UDP server that identifies evacuated cattle, sheep and goats from partly readable tags and rough
descriptions, and names the most useful thing to check next.

    stet build
    tmp/main --listen 127.0.0.1:4170 --animals animals.csv

To serve handhelds, listen on the machine's address on the fairground's network. Anyone on that
network may ask. There's no sign-in or encryption, so keep it off the internet.

## A lookup

In bash, with the sample lists above:

    $ exec 3<>/dev/udp/127.0.0.1/4170
    $ ask() { echo "$1" >&3; dd bs=1200 count=1 status=none <&3; }
    $ ask 'find 1 tag=41? species=cow color=chestnut'
    possible 1 fit=3 shown=3 omitted=0
    next right1 Wipe the tag clean. What is character 1 from the right?
    row 2 | Ana Ruiz | 417 | cattle | cow | red | white face, horns
    row 3 | Ana Ruiz | 411 | cattle | heifer | dark red | white face
    row 5 | Ben Okafor | 2477 | cattle | cow | brown | polled | alike=tag,color
    $ ask 'find 2 tag=41? species=cow color=chestnut right1=1'
    certain 2 fit=1 shown=1 omitted=0
    row 3 | Ana Ruiz | 411 | cattle | heifer | dark red | white face

## Requests

A request is one datagram of up to 512 bytes: `find ID FIELD=VALUE …`. The id is up to 16 letters
and digits, and comes back in the reply. The server remembers nothing between requests, so send all
that's been seen each time, and send it again if no reply comes. Every field is optional.

| Field | Value |
|-|-|
| `tag` | What can be read, anywhere on the tag. `?` is one unreadable character, `*` is any number, and `[` and `]` are the tag's edges: `47`, `4?7`, `[4*7`, `[417]`. It may be given several times. `none` means that the animal has no tag. |
| `right1` to `right20` | One character, counted from the right, that was read for sure. `short` means that the tag doesn't have that many. |
| `species` | `cattle`, `sheep`, `goat`, or a word such as `calf` or `ewe` |
| `sex` | `female`, `male`, `f`, `m`, or a word such as `heifer` or `wether` |
| `color` | One or more everyday names, as in `dark-red/white` or `chestnut` |
| `horns` `white-face` `black-face` `belt` `spots` `blaze` `star` `socks` `beard` `docked-tail` `brand` `wattles` `ear-notch` | `yes` or `no` |
| `skip` | How many candidates to pass over, to see those that a reply left out |

A value of just `?` means "I can't tell", and the server then asks for something else.

## Replies

A reply is one datagram of up to 1,200 bytes, with these lines in this order.

| Line | When |
|-|-|
| `VERDICT ID fit=N shown=N omitted=N` | Always. The verdict is `certain`, `possible`, or `unlisted` if nothing fits. |
| `stale …` | The lists' file has changes that aren't loaded. Nothing is certain until they are. |
| `ignored FIELD=VALUE …` | Those fields weren't understood, and ruled nothing out. |
| `next FIELD QUESTION` | Several animals fit. Add the answer as that field. It's `none` if no check would help. |
| `row N \| owner \| tag \| species \| sex \| color \| markings` | For each candidate shown, likeliest first. `alike=…` follows with the fields that were only similar, and `unknown=…` with those that the row can't confirm. |

A malformed request gets just `error ID MESSAGE`.

The verdict is `certain` when just one animal fits, and something that was seen agrees with its row.
But if that row's tag is blank or not understood, and any character was read in `tag` or `rightN`, it's
only `possible`. `?`, `none`, `short` and ignored fields read no character.

**A stray whose tag resembles a listed one can still be taken for that animal, even with `certain`.**
The server only knows the animals that are listed.

## The owners' lists

They go in one UTF-8 CSV file like [animals.csv](animals.csv), with a row for each animal and the
columns `owner`, `tag`, `species`, `sex`, `color` and `markings`. Other columns are never sent. Give
one whole tag, or `none`, and leave blank what isn't known. The file may have 10,000 animals and
4 MiB, and the server takes up changes within a few seconds.

A marking may be denied, as in `no horns`. Commas and semicolons end a phrase of markings, and within
a phrase `and`, `/`, `&` and `+` join parts. A phrase counts only if every part is understood, and no
part that begins with `no` is followed by one that doesn't. Otherwise the whole phrase is shown but
not matched, and the cell's other phrases still count. So `white face and polled` and
`no horns and no brand` count, while `black and white face` and `no horns and brand` don't.

## What's proved, and what's tested

These are proved of the lists and the request as they were read:
- The candidates are exactly the animals that fit, and a match is certain only when no other fits.
- Once a character of a tag has been read, a match is never certain for an animal whose tag is unknown.
- An animal that fits would still fit if its owner had left features out, or the volunteer had made fewer observations.
- A reading never rules out the tag that it came from, however many characters were hidden or taken for their look-alikes. Nor does a color that the server's table calls similar rule out a coat.
- Whatever fits an all-digit tag listed with its leading zeros also fits it listed without them.
- The candidates that are shown and the number left out add up to the number that fit.
- Of the checks that the server considers, none that's untried scores higher than the one it chooses. [NOTES.md](NOTES.md) says how they're scored.

It's also proved that reading a request never panics, whatever its bytes.

These are only tested: what the words in lists and requests are taken to mean, including which phrases
of markings count, the order of the candidates, a reply's text and size, noticing that the file has
changed, and the limit on a sender's pace. Which characters and colors look alike is a judgment, in
src/tag.stet and src/coat.stet.
