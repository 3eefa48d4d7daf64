# Notes

## Rules that must always hold
1. An exact name or recorded alias is always returned, however common it is, even if it has a title
   or a description in it, and whatever the role table says about it.
2. Every edit distance is exactly the one that the plain version gives.
3. Swapping given and family names never hides a match.
4. A name too incomplete to check is never reported as clear, whatever script its hyphens and digits
   are in. That includes a listed title with only one name beside it, and a name with a listed
   description in it.
5. A match is never cleared unless the office's table calls every role that the person had harmless.
6. One wrong, missing, extra or transposed letter, in a word of three or more as it's written, never
   hides a complete name. A space isn't such a letter, and nor is ŀ, whose dot separates words.
7. Who is returned, and how closely, doesn't depend on the order in which people and groups were
   added.
8. A record that says that some of the name is missing is returned to any party who has one of its
   full words, even if the record has it as a possessive.
9. A complete name is always returned to a party who has that name with any of its words replaced by
   words that share a group with them.
10. Adding a group never removes a match, makes one less close, or clears a party who wasn't clear.
11. The rule about business words only ever removes a partial match, between two names that each
    have a business word, where no own part of either can pair with a part of the other. It changes
    no other match.

## Other rules
These are the ones that neither SPEC.md nor README.md gives.

### Reading a name
- An apostrophe is dropped, and other punctuation separates parts. So a hyphenated word is several
  parts, "Home's" is a business word and "Bank's" is an own part. Marks aren't compared, so "Garcia,
  N/A" is exactly "Garcia".
- Each Han or Hangul character is a word of its own, which only pairs with the same character, or
  through a group.
- Only some scripts' digits fold to 0 to 9. So the Arabic ٢٠١٩ pairs with 2019, and the Khmer ២០១៩
  doesn't.
- A listed word is set aside even where it's really a name, as in "Dona Garcia" or "Peter Friend".
  Jr and Sr are listed as titles, so a father and his son are a close match.
- Particles are set aside if the rest of the name has two full words of three or more letters, or is
  a single word that's full or that long. Otherwise they're compared, as in "José de Sá".
- Letters with periods only count as a title or a placeholder, such as X.X.X., if they have no
  spaces and the whole run spells it. So J.L.L.C. stays initials, as do a particle (V.A.N.) and
  D.O.E.

### Incomplete names
- Any two different full words are enough, even "Mary Ann". "Garcia Garcia", "Acme LLC", "Family
  Dollar" and "Wei Du" don't have two.
- What looks like initials isn't a full word. That's one letter with any marks, two that end in J,
  or up to three Latin, Cyrillic or Greek consonants, apart from Ng. So "PNC Bank" is incomplete.
- A word of two capitals isn't full if the name has a lower-case letter anywhere, so "LI Na" is
  incomplete. It still pairs as a word, and as a full one in a half-known record.
- A hyphenated word is only full if one of its parts is, so "Detective-Sergeant Garcia-Lopez" and
  "M-A Garcia-Lopez" are incomplete.
- A possessive counts as the word itself, even in a company's name, so Mother's Market is
  incomplete.
- Doe or Roe with John, Jane, Richard or Baby is a placeholder, and so is Does or a listed
  description with an s added. Those words still pair. So Novak Brothers is incomplete, and "her
  bosses" isn't.
- A word of two or more Xs is a placeholder, and three in a row inside a word also make a name
  incomplete.
- Something is marked as missing by a question mark, an asterisk, two periods or underscores, an
  unreadable character, N/A, or three of any mark but a comma, an apostrophe or a lone accent.
- Letters are garbled even if Ã's tilde is a character of its own, or if an accent or an invisible
  character is between the letters of two alphabets.

### Matching
- A repeated word can pair twice, and a word with a digit in it can pair like any other.
- Two letters that changed places are shown as two changes.
- A letter that folds to several counts as one for a slip in either case, with accents, and in a
  word of two, so "Bo" is a misspelling of "Bæ". So does such a vowel sign, but not a symbol or a
  numeral, such as ™ or Ⅲ.
- Where a part could pair with either of two others, a listed equivalent is worth a little less than
  any misspelling, and nearly being one a little less than being part of the other. But if any parts
  of two names can pair in those two ways, and some pairing makes the names close, it's taken.
- Each name and alias of a person is half known or not by itself. Every word in `unknowns` makes it
  so, including "name" and "someone". Any unlisted word in a note is a full word like the rest, so
  First Bank finds "Garcia (first name unknown)". "Mrs Garcia-Lopez 2019" has two parts besides its
  number, so it needs two pairs.
- A record that's only found by its possessive is shown with the word itself, as "lo/lo: same". The
  party needs the very same word, so Amy Li is clear against "Lo's son (name unknown)".
- Even a placeholder or a description can be one of two joined words that spell a company's own
  part, as in "Ex-Cel".

### Groups
- An entry is judged once it's folded, so "Æ" is two letters, and a letter with marks is one. It's
  refused as a placeholder, or as garbled, if it would count as that in a name, as "landlord's",
  "landlords" and "Gxxxxx" do.
- A slip through a group is between folded words, so there ß, ĳ and և are two letters each.

### Registers and reports
- The register accepts any name, even a blank one, and doesn't require ids to be unique.
- Roles are compared exactly, including case. A misspelled role has no rule, so it needs a review.
- A check with no parties is incomplete.
- The name that a person is listed under is their closest, which goes only by exact, close or
  partial. Harmless matches come last, and otherwise the order is by closeness and then by concern.
- A printed report shows line breaks and control characters in a name as spaces.
