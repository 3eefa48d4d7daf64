# Notes

## Open questions
- SPEC.md doesn't say when a name is too incomplete to check. Here it needs two full words, and
  nothing that marks a piece as missing. So a person who really has one name is never cleared
  without someone looking at the result.
- SPEC.md doesn't say whether two letters that changed places are one change or two. Here they're
  two (Levenshtein distance), and such a slip is accepted as a misspelling anyway.
- SPEC.md doesn't mention nicknames or transliteration. Bob only finds Robert, and Иван only finds
  Ivan, if one is recorded as an alias of the other.

## Rules that must always hold
1. An exact name or recorded alias is always returned, however common it is, and whatever the role
   table says about it.
2. Every edit distance is exactly the one that the plain version gives.
3. Swapping given and family names never hides a match.
4. A name too incomplete to check is never reported as clear.
5. A match is never cleared unless the office's table calls every role that the person had harmless.
6. One wrong, missing, extra or transposed letter in a word of a name never hides a match.
