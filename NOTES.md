# Notes

## Rules that must always hold
1. I'm told `certain` only when no other listed animal fits, whoever owns it. Once I've read part of either tag, a character that I read must really be on the listed tag that it's paired with. I'm never told it while digits that I sent in `tag`, `other-tag` or `rightN` are ignored.
2. What the owner didn't list, or I couldn't see, never counts against an animal. The exception is a tag that the owner left out, if it's read in place of a listed one.
3. My animal is never ruled out by true observations of its tags, whichever listed one is in hand. Nor is it by mud, a digit that looks like another, leading zeros that its list lost, another name for its color, my calling its coat gray, or a phrase that's only partly understood.
4. What's seen on one tag is never matched partly with one listed tag and partly with the other.
5. The check that I'm asked to make next is the one that best tells the candidates apart, though a second tag is the last resort.
6. When the name that I give is recognized, I'm never shown a row that's listed under an owner who doesn't match it. But `owner` never hides a row over case, the style of a dash or apostrophe, or an invisible formatting character. A control character isn't one of those.
7. A shortened reply says exactly how many candidates were left out, and paging with `skip` reaches each one once.
8. Ditto marks never make a listed animal vanish without a word.
9. No datagram stops the server, and every reply fits in one datagram.

## Other rules

### The file
- A file that can't be read, lacks one of the six columns, has two columns of the same name or has ditto marks stops the server from starting, with exit code 2. If it breaks later, the last good lists stay in use.
- A file has ditto marks if any cell, in any column, holds a line break and begins, white space aside, with a comma or a line break. The message gives the line. Other cells may have line breaks, but a row is logged if its cells hold a line break and a whole row's commas.
- A row that repeats the six headings, apart from case, surrounding white space and a byte-order mark, is passed over and keeps its row number. A byte-order mark at the start of any row is passed over too.

### A row's cells
- A tag, species, sex or color cell that isn't wholly understood is logged and taken as unknown, and its animal stays listed.
- A tag cell isn't understood if it has three or more parts, an empty part, or `none` beside anything else. Nor is a tag of over 20 characters, with two colors, or with a doubt or a remark, such as `47?` or `torn 47`.
- Apart from its color, a tag has a remark if a word between its spaces has no digit. It also has one if a part between its dashes, spaces and `#` is four or more letters with no digit, or is a name for a coat's color. So `tan-417` and `417-torn` are unknown, and `USA-CA12-0038` is a tag.
- Only a whole run of letters is a tag's color, as in `green417`, and the spaces, dashes and `#` that set it off aren't printed on the tag. A color alone is a tag whose characters are unknown. A comma or slash joins it, in either order, only to a tag that has no color.
- Commas and semicolons end a phrase of markings, and within one `and`, `/`, `&` and `+` join parts. A phrase counts only if each part names a marking that has a field, and no part that begins with the word `no` is followed by one that doesn't. So `polled and brand` and `no horns and no brand` count, while `no horns and brand` and `black, brown, and white face` don't.
- A phrase that doesn't count is still shown, and the cell's others still count. A marking is unknown if those don't mention it, or give it both ways.
- Steers, wethers and bucks are male. `wether` and `buck` name no species, in a request or a list.

### A request
- A datagram that doesn't begin with `find` gets no reply. Nor does one from an address that has sent more than 10 a second, after a burst of 50.
- Each address has one lookup running at a time, and the server has up to 8. A request that waits over 10 seconds for either gets no reply.
- A request is malformed if it repeats any field but `tag`, even with an empty value, or has a control character, or a direction mark outside `owner`. The error is for its first fault.
- `unknown` means `?` in every observation. `other-tag` is written as `tag` is, but its `none` only answers that check.
- `rightN=none`, `right1=short` and `tag-color=none` mean `tag=none`, and always answer their own check.
- A reading is ignored if it has no readable character, or a whole run of its letters is a tag color. So is one with no digit, unless it has at most three letters and a `?`, `*` or bracket.

### Names
- A word of a name is a run of letters, with their accents, and numerals, in any script. Invisible formatting characters are dropped, even on the `ignored` line. Everything else separates words, including an apostrophe that Unicode calls a letter, as in `OʼNeil` and `Kaʻai`.
- How an accent is stored makes no difference, but `n` isn't `ñ`. `ß` is `ss`, and `i`, `I`, `ı` and `İ` are one letter. All of an owner cell counts, even where a reply cuts it short.
- A row could be anyone's if its owner cell has no words apart from `unknown` and `owner`. It doesn't make a name recognized.
- An `owner` that has no words, or that no row matches, is reported in its place among the ignored fields. `?`, `unknown` and an empty value give no owner, and aren't reported.
- The name earns no points, is never in `alike=` or `unknown=`, and is never asked for.

### What fits
- Case, `-` and `#` make no difference in a tag, O is 0, and I is 1. But where the listed tag has a dash, a space or a `#`, one or more `?` may stand for it.
- Zeros that a list lost may be misread like any others. So 47 fits `tag=[0047]`, `tag=[847]` and `right3=0`, with `alike=tag`, but not `right3=8`. A listed tag with a letter in it, other than O or I, has lost no zeros.
- Once no tag is seen, `short` rules nothing out, unless `tag` or `rightN` has read a character. Seeing a tag's color, or a character of either tag, rules out a row that's listed with `none`.
- `tag-color` is unknown for a tag that's listed without a color, and `other-tag` for a row with one tag.
- Two coats are the same if they have the same colors, whatever their shades. They're alike if any color of one is, or may be called, a color of the other. `dun` and `roan` have gray in them.

### The verdict and the rows
- The character that `certain` needs has to fall on the very same character of the listed tag, in any pairing that fits and any way that the reading fits. A look-alike or a lost zero doesn't count. `?`, `none`, `short` and ignored fields read no character.
- An ignored digit, 0 to 9, stops `certain` in any field that's `right` and a number, even `right0` or `right21`, and even if the `ignored` line has no room for it. Apart from that line and the verdict, a reply is as it would be without its ignored fields.
- A feature gets 2 points if it's the same, and 1 if it's alike. A reading of either tag counts once for each character read. Candidates with equal points keep the file's order.
- A row's best pairing is the one that fits with most points, or on a tie the one with the first listed tag in hand. Its `alike=` and `unknown=` come from that pairing.
- `omitted` includes the candidates that `skip` passed over.
- A reply shows up to 80 bytes of each cell, and up to 100 of the ignored fields.

### The next check
- To score a check, each candidate in turn is taken to be the animal in the pen. The check gets 2 points for each candidate that this one's listed answer would rule out. If its answer isn't listed, the check gets 1 for each candidate whose answer is. A row that's listed with `none` has no listed answer for `tag-color`, and `other-tag` isn't scored.
- Ties go to the easier check: species, color, sex, the tag's color, markings, and then the tag from its right.
- A tag's length is that of the tag in hand in its row's best pairing. `right1` may be asked for even if no candidate has a listed tag, since it shows whether there's a tag at all.
- A check is never asked for once it's been answered, even with `?`. Unless `tag` or `rightN` has read a character, seeing no tag answers every `rightN`, `tag-color` and `other-tag`, and `tag=?` answers just every `rightN`.
