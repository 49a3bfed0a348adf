# Notes

## Open questions
Both can end in `certain` of the wrong animal.

- Should a file be refused for a ditto mark with words after it? Today `" and brand` in one row and a lone `"` in the next join them, and that's only logged. The file could be refused, but so would a real cell with a line break and a whole row's commas.
- Is a color a remark in other places too? Today `yellow417` and `yel-417` in a list, and `tag=yellow-417` in a request, are taken as what's printed, and rule out the animal that wears 417. They could be unknown in a list, and ignored in a request.

## Rules that must always hold
1. An animal is called a certain match only when no other listed animal fits.
2. What the owner didn't list, or the volunteer couldn't see, never counts against an animal.
3. A shortened reply says exactly how many candidates were left out, and paging with `skip` reaches each one once.
4. My animal isn't ruled out by mud on its tag, a digit that looks like another, a true `rightN` answer, or another name for its color.
5. The check that I'm asked to make next is the one that best tells the candidates apart.
6. No datagram stops the server, and every reply fits in one datagram.
7. Whatever fits an all-digit tag listed with its leading zeros also fits it listed without them.
8. Once I've read part of a tag, I'm told `certain` only if a character that I read is really on the listed tag.
9. A phrase that's only partly understood never rules my animal out.
10. Ditto marks never make a listed animal vanish without a word.

## Other rules
- A tag, species, sex or color cell that isn't wholly understood is logged and taken as unknown, and its animal stays listed. So is a tag of over 20 characters, or with a doubt or a remark, such as `47?` or `yellow 47`.
- A tag cell has a remark if a word between its spaces has no digit. It also has one if a part between its dashes, spaces and `#` is four or more letters with no digit, or is a name for a color. So `yellow-417` and `417-Red` are unknown, and `USA-CA12-0038` is a tag.
- A marking is unknown if the phrases that count don't mention it, or give it both ways.
- A part of a phrase isn't understood if it's empty, or names a marking that has no field. So nothing in `black, brown, and white face` is matched. Only the word `no` begins a denial, so `polled and brand` and `notch and brand` both count.
- An animal that's seen with no tag may have lost it, so that rules nothing out, and nor does `short` then, unless a character has been read. One on which a character has been read isn't one that was listed with `none`.
- Case, `-` and `#` make no difference in a tag, O is 0, and I is 1. But where the listed tag has a dash, a space or a `#`, one or more `?` may stand for it.
- A listed number may have lost its leading zeros, and those may be misread like any others. So 47 fits `tag=[0047]`, `tag=[847]` and `right3=0`, with `alike=tag`, but not `right3=8`. A listed tag with a letter in it, other than O or I, has lost no zeros.
- A reading with no readable character is ignored, and so is one of more than three letters and no digit, such as `[muddy]`.
- Two coats fit if any color of one is, or may be called, a color of the other.
- Steers, wethers and bucks are male. `wether` and `buck` name no species, in a request or a list.
- Candidates are ordered by what agrees: 2 points for a feature that's the same, 1 for one that's alike, and a tag counts once for each character read. An unknown feature neither adds nor takes away. Ties keep the file's order.
- To score a check, each candidate in turn is taken to be the animal in the pen. The check gets 2 points for each candidate that this one's listed answer would rule out. If its answer isn't listed, the check gets 1 for each candidate whose answer is. Ties go to the easier check: species, color, sex, markings, and then the tag from its right.
- A check is never asked for once it's been answered, or for a place beyond the longest of the candidates' tags. `right1` may be asked for even if none has a listed tag, since it shows whether there's a tag at all.
- `rightN=none` and `right1=short` say that there's no tag, as `tag=none` does. Those and `tag=?` count as answering every `rightN`, unless a character has been read.
- `omitted` includes the candidates that `skip` passed over.
- Any white space counts as a space before the comma or line break of a ditto mark, and around a repeated heading.
- A reply shows up to 80 bytes of each cell, and up to 100 of the ignored fields.
- A datagram that doesn't begin with `find` gets no reply. Nor does one from an address that has sent more than 10 a second, after a burst of 50.
- Each address has one lookup running at a time, and the server has up to 8. A request that waits over 10 seconds for either gets no reply.
- A file that can't be read, lacks one of the six columns, has two columns of the same name or has ditto marks stops the server from starting, with exit code 2. If it breaks later, the last good lists stay in use.
