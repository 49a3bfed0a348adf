# Notes

## Rules that must always hold
1. An animal is called a certain match only when no other listed animal fits, whoever owns it.
2. What the owner didn't list, or the volunteer couldn't see, never counts against an animal. The exception is a tag that the owner left out, if it's read in place of a listed one.
3. A shortened reply says exactly how many candidates were left out, and paging with `skip` reaches each one once.
4. My animal isn't ruled out by mud on its tag, a digit that looks like another, a true `rightN` answer, or another name for its color.
5. The check that I'm asked to make next is the one that best tells the candidates apart, though a second tag is the last resort.
6. No datagram stops the server, and every reply fits in one datagram.
7. Whatever fits an all-digit tag listed with its leading zeros also fits it listed without them.
8. Once I've read part of either tag, I'm told `certain` only if a character that I read is really on the listed tag that it's paired with.
9. A phrase that's only partly understood never rules my animal out.
10. Ditto marks never make a listed animal vanish without a word.
11. Whichever of my animal's listed tags is in hand, true observations of its tags never rule it out.
12. What's seen on one tag is never matched partly with one listed tag and partly with the other.
13. When the name that I give is recognized, I'm never shown a row that's listed under an owner who doesn't match it.
14. A request without `owner` gets the same reply as if there were no such field.
15. Calling my animal's coat gray never rules it out.
16. While digits that I sent in `tag`, `other-tag` or `rightN` are ignored, I'm never told `certain`.
17. `owner` never hides a row over case, the style of a dash or apostrophe, or an invisible formatting character. A control character isn't one of those.

## Other rules
- A tag, species, sex or color cell that isn't wholly understood is logged and taken as unknown, and its animal stays listed. So is a tag of over 20 characters, or with a doubt or a remark, such as `47?` or `torn 47`.
- A tag cell may give two tags, separated by a semicolon, or by a comma or slash with a space after it. But a comma or slash between just a color alone and a tag with no color, in either order, makes them one tag. A cell is logged and wholly unknown if it has three or more, `none` beside anything else, or a part that's empty or not understood.
- A tag's color is a whole run of letters at its start or end. The spaces, dashes and `#` between it and the rest aren't printed on the tag. A color alone is a tag whose characters are unknown. A tag with two colors, such as `yellow417red`, isn't understood.
- The tag colors are white, yellow, orange, red, pink, purple, blue, green, black and metal. Neighbors among the first eight are alike.
- Apart from its color, a tag has a remark if a word between its spaces has no digit. It also has one if a part between its dashes, spaces and `#` is four or more letters with no digit, or is a name for a coat's color. So `tan-417` and `417-torn` are unknown, and `USA-CA12-0038` is a tag.
- A marking is unknown if the phrases that count don't mention it, or give it both ways.
- A part of a phrase isn't understood if it's empty, or names a marking that has no field. So nothing in `black, brown, and white face` is matched. Only the word `no` begins a denial, so `polled and brand` and `notch and brand` both count.
- An animal that's seen with no tag may have lost it, so that rules nothing out, and nor does `short` then, unless `tag` or `rightN` has read a character. One on which a tag's color or a character of either tag has been seen isn't one that was listed with `none`.
- Case, `-` and `#` make no difference in a tag, O is 0, and I is 1. But where the listed tag has a dash, a space or a `#`, one or more `?` may stand for it.
- A listed number may have lost its leading zeros, and those may be misread like any others. So 47 fits `tag=[0047]`, `tag=[847]` and `right3=0`, with `alike=tag`, but not `right3=8`. A listed tag with a letter in it, other than O or I, has lost no zeros.
- A reading with no readable character is ignored, and so is one of more than three letters and no digit, such as `[muddy]`, or one in which a whole run of letters is a tag color.
- An ignored digit stops `certain` in any field that's `right` and a number, even `right0` or `right21`, and even if the `ignored` line has no room for it.
- `tag`, `rightN` and `tag-color` describe the tag in hand, and `other-tag` a second one. `other-tag=none` and `other-tag=?` only answer that check. `unknown` means `?` in every observation.
- A pairing takes one listed tag as the one in hand, and the other, if any, as the second. A row fits if nothing differs in some pairing. `tag-color` is unknown for a tag that's listed without a color, and `other-tag` for a row with one tag.
- A row's points, `alike=` and `unknown=` come from its best pairing: the one that fits with most points, or on a tie the one with the first listed tag in hand. The character that `certain` needs may come from any pairing that fits.
- Two coats are the same if they have the same colors, whatever their shades. They're alike if any color of one is, or may be called, a color of the other. `dun` and `roan` have gray in them, so they're alike with every coat.
- Steers, wethers and bucks are male. `wether` and `buck` name no species, in a request or a list.
- Candidates are ordered by what agrees: 2 points for a feature that's the same, 1 for one that's alike, and a reading of either tag counts once for each character read. An unknown feature neither adds nor takes away. Ties keep the file's order.
- To score a check, each candidate in turn is taken to be the animal in the pen. The check gets 2 points for each candidate that this one's listed answer would rule out. If its answer isn't listed, the check gets 1 for each candidate whose answer is. Ties go to the easier check: species, color, sex, the tag's color, markings, and then the tag from its right.
- In scoring, a candidate's answer and its tag's length come from the tag in hand in its best pairing. An answer rules another out only if none of that one's pairings would still fit. A row that's listed with `none` has no listed answer for `tag-color`.
- `other-tag` isn't scored. It's asked for in place of `next none`, if it's unanswered and some candidate lists two tags.
- A check is never asked for once it's been answered, or for a place beyond the longest of the candidates' tags. `right1` may be asked for even if none has a listed tag, since it shows whether there's a tag at all.
- `rightN=none`, `right1=short` and `tag-color=none` say that there's no tag, as `tag=none` does, and always answer their own check. Unless `tag` or `rightN` has read a character, seeing no tag answers every `rightN`, `tag-color` and `other-tag`, and `tag=?` answers just every `rightN`.
- A row is an owner's if each word of `owner` is a whole word of its owner cell, in any order. All of the cell counts, even where a reply cuts it short.
- By rule 17, an apostrophe separates words even if Unicode calls it a letter, as in `OʼNeil` and `Kaʻai`. And `ß` is `ss`, and `i`, `I`, `ı` and `İ` are one letter.
- A request is answered as if its `owner` value had no invisible formatting characters, even on the `ignored` line. A direction mark in any other field, or a control character in any field, makes the request malformed.
- With `owner`, the candidates are that owner's animals that fit. The counts, the rows, `skip`, the next check and `unlisted` go by these.
- A row that could be anyone's is included with every owner's animals, but doesn't make a name recognized.
- An `owner` that has no words, or that no row matches, is reported in its place among the ignored fields. `?`, `unknown` and an empty value give no owner, and aren't reported.
- The name earns no points, confirms no row, is never in `alike=` or `unknown=`, and is never asked for.
- `omitted` includes the candidates that `skip` passed over.
- Any white space counts as a space before the comma or line break of a ditto mark, and around a repeated heading.
- A reply shows up to 80 bytes of each cell, and up to 100 of the ignored fields.
- A datagram that doesn't begin with `find` gets no reply. Nor does one from an address that has sent more than 10 a second, after a burst of 50.
- Each address has one lookup running at a time, and the server has up to 8. A request that waits over 10 seconds for either gets no reply.
- A file that can't be read, lacks one of the six columns, has two columns of the same name or has ditto marks stops the server from starting, with exit code 2. If it breaks later, the last good lists stay in use.
