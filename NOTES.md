# Notes

## Open questions
- SPEC.md doesn't say when a name is too incomplete to check. Here it needs two full words, and
  nothing that marks a piece as missing. So a person who really has one name is never cleared
  without someone looking at the result. Nor is a company such as Acme LLC, or a person whose second
  word is also a particle, such as Wei Du. Two given names alone, such as Mary Ann, pass as complete,
  since nothing tells them from a given and a family name.
- SPEC.md doesn't say whether two letters that changed places are one change or two. Here they're
  two (Levenshtein distance), and such a slip is accepted as a misspelling anyway.
- SPEC.md doesn't mention nicknames or transliteration. Bob only finds Robert, and Иван only finds
  Ivan, if one is recorded as an alias of the other.

## Rules that must always hold
1. An exact name or recorded alias is always returned, however common it is, even if it has a title
   or a description in it, and whatever the role table says about it.
2. Every edit distance is exactly the one that the plain version gives.
3. Swapping given and family names never hides a match.
4. A name too incomplete to check is never reported as clear.
5. A match is never cleared unless the office's table calls every role that the person had harmless.
6. One wrong, missing, extra or transposed letter, in a word of three or more, never hides a
   complete name.
7. A listed title with only one name beside it, or a name with a listed description in it, is never
   reported as clear.

## Other rules
- A check with no parties is incomplete.
- Each person is listed once for a party, under their closest name. Harmless matches come last, and
  otherwise the order is by closeness and then by concern.
- The register accepts any name, even a blank one, and doesn't require ids to be unique.
- Roles are compared exactly, including case. A misspelled role has no rule, so it needs a review.
- An apostrophe is dropped, and other punctuation separates parts. A hyphenated word is several
  parts for matching, but one word when deciding whether a name is complete. A title in it doesn't
  make it a full word, so "Detective-Sergeant Garcia-Lopez" is incomplete.
- Each Han or Hangul character is a word of its own, which only pairs with the same character.
- A repeated word counts once. A number, or two letters that look like initials (JD, AJ), can pair
  but isn't a full word.
- Jr and Sr are set aside like titles, so a father and his son are a close match.
- Particles are only compared in a name that would otherwise be empty, just initials, or one full
  word and initials.
- The lists of titles, particles and placeholders are in core/names.stet.
- A printed report shows line breaks and control characters in a name as spaces.
