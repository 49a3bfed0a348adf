# Notes

## Open questions
- **Is the only animal that fits always certain?** The spec says "only when", and not "whenever". An animal whose row is blank fits anything, so a certain match also needs one thing that was seen to agree with its row. A stray that's on no list can still be taken for a listed animal that it resembles.
- **Who may ask?** The spec has no sign-in, so anyone who can reach the port can read the owners' names and their animals' descriptions.

## Rules that must always hold
1. An animal is called a certain match only when no other listed animal fits.
2. What the owner didn't list, or the volunteer couldn't see, never counts against an animal.
3. A shortened reply says exactly how many candidates were left out.
4. My animal isn't ruled out by mud on its tag, a digit that looks like another, or another name for its color.
5. The check that I'm asked to make next is the one that best tells the candidates apart.
6. No datagram stops the server, and every reply fits in one datagram.
