# Notes

## Open questions
- Should rule 6 cover a letter whose folding ends its word? The Catalan ŀ folds to l and a dot, and
  not to several letters within a word. So Gaxla Puig is clear against Gaŀla Puig.
- Should a party's possessive count for rule 8? Only a record's does. So "Ng's Fish Market" is clear
  against "Ng's son (name unknown)".
- Should two joined words count as a pair? They only lift the rule about business words, and the
  names still need two other pairs. So "Co-op Bank" is clear against Coop Bank.

## Rules that must always hold
1. An exact name or recorded alias is always returned, however common it is, even if it has a title
   or a description in it, and whatever the role table says about it.
2. Every edit distance is exactly the one that the plain version gives.
3. Swapping given and family names never hides a match.
4. A name too incomplete to check is never reported as clear, whatever script its hyphens and digits
   are in.
5. A match is never cleared unless the office's table calls every role that the person had harmless.
6. One wrong, missing, extra or transposed letter, in a word of three or more as it's written, never
   hides a complete name.
7. A listed title with only one name beside it, or a name with a listed description in it, is never
   reported as clear.
8. A record that says that some of the name is missing is returned to any party who has one of its
   full words, even if the record has it as a possessive.
9. A complete name is always returned to a party who has that name with any of its words replaced by
   words that share a group with them.
10. Adding a group never removes a match, makes one less close, or clears a party who wasn't clear.
11. Who is returned, and how closely, doesn't depend on the order in which people and groups were
    added.
12. The rule about business words loses or changes no exact or close match.
13. Nor does it change how two names match if either has no business word, or if an own part of one
    can pair with a part of the other.

## Other rules
- Two names don't match if each has an own part, and no own part of either can pair with any part of
  the other, unless rule 8 says that they do, or two words of one spell an own part of the other. A
  record that's only half known by its numbers doesn't say that anything is missing, so Birch
  Holdings is clear against "2019 Holdings".
- Any two words can spell that part, even a placeholder or a description, as in "Ex-Cel".
- Rule 8 outranks the rule about business words, so Birch Property Management finds "Oak Management
  ???". That takes the very same word, so Birch Rentals is clear against "Oak Rental ???".
- Rule 6 is only about letters. A stray space isn't a slip.
- A business word is judged without its apostrophe, so "Home's" is one, and "Bank's" is an own part.
- A check with no parties is incomplete.
- One-word names, "Acme LLC", "Family Dollar" and "Wei Du" lack two full words, so they're never
  cleared automatically. Any two full words pass, even "Mary Ann" or "Señora Garcia Lopez".
- A listed word is set aside even where it's really a name, as in "Dona Garcia" or "Peter Friend".
- Three or more single letters that are joined by periods, with no spaces, count in every way as the
  title or placeholder that they spell, as L.L.C. and X.X.X. do. The whole run has to spell it, so
  J.L.L.C. stays initials. So do M.D., a particle (V.A.N.) and D.O.E.
- When deciding whether a name is complete, a possessive counts as the word itself. So "the owner's
  son" is never cleared automatically, and nor is a company such as Mother's Market.
- A name has a placeholder if it has Doe or Roe with John, Jane, Richard or Baby, or has Does or a
  listed description with an s added. Those words still pair. So Novak Brothers is never cleared
  automatically, but "her bosses" can be.
- Something is marked as missing by a question mark, an asterisk, two periods or underscores, three
  of any other mark but a comma, an unreadable character or N/A. Marks aren't compared, so "Garcia,
  N/A" is exactly "Garcia". A word of two or more Xs is a placeholder, and three in a row inside a
  word also make a name incomplete.
- A capital Ã directly before a character outside ASCII marks something as missing, even if its
  tilde is a character of its own.
- So does a Latin letter beside a Cyrillic or Greek one, even with an accent or an invisible
  character between them. A group refuses an entry that's garbled in either way.
- A row of apostrophes or lone accents, such as ¯¯¯, doesn't mark anything as missing.
- Each name and alias of a person is half known or not by itself. Every word in `unknowns` makes it
  so, including "name" and "someone". Any unlisted word in a note is a full word like the rest, so
  First Bank finds "Garcia (first name unknown)". "Mrs Garcia-Lopez 2019" has two parts besides its
  number, so it needs two pairs, as "Mrs Garcia-Lopez" does.
- A record that only rule 8's possessive finds is shown with the word itself, as "lo/lo: same". That
  takes the very same word, so Amy Li is clear against "Lo's son (name unknown)".
- Two letters that changed places are two changes, and still a misspelling.
- A letter that's written as one character, and folds to several within a word, counts as one for a
  slip in either case, and with accents. So does such a vowel sign, but not a symbol or a numeral,
  such as ™ or Ⅲ. As with other letters, that goes for a word of two as well, so "Bo" is a
  misspelling of "Bæ".
- Each person is listed once for a party, under their closest name. That goes only by exact, close
  or partial, and not by letter changes. Harmless matches come last, and otherwise the order is by
  closeness and then by concern.
- The register accepts any name, even a blank one, and doesn't require ids to be unique.
- Roles are compared exactly, including case. A misspelled role has no rule, so it needs a review.
- An apostrophe is dropped, and other punctuation separates parts. A hyphenated word is several
  parts for matching, but one word when deciding whether a name is complete. It's only a full word
  if one of its parts is, so "Detective-Sergeant Garcia-Lopez" and "M-A Garcia-Lopez" are
  incomplete.
- Each Han or Hangul character is a word of its own, which only pairs with the same character, or
  through a group.
- A repeated word can pair twice. With nothing beside it, as in "Garcia Garcia", it's a one-word
  name.
- A word with a digit in it (1980, 3rd, 4A) can pair, but isn't a full word. Nor is what looks like
  initials: one letter with any marks, two that end in J, or up to three Latin, Cyrillic or Greek
  consonants, apart from Ng. So "PNC Bank" is incomplete.
- Only some scripts' digits fold to 0 to 9. So the Arabic ٢٠١٩ pairs with 2019, and the Khmer ២០១៩
  doesn't.
- When deciding whether a name is complete, a word of two capitals isn't full if the name has a
  lower-case letter anywhere. So "LI Na" is incomplete. It still pairs as a word, and as a full one
  in a half-known record.
- Jr and Sr are set aside like titles, so a father and his son are a close match.
- Particles are set aside if the rest of the name has two full words of three or more letters, or is
  a single word that's full or that long. Otherwise they're compared, as in "José de Sá".
- A printed report shows line breaks and control characters in a name as spaces.
- A group's entry is judged once it's folded, so "Æ" is two letters, and a letter with marks is one.
  It counts as a placeholder if it would in a name, as "landlord's", "landlords" and "Gxxxxx" do.
- A slip through a group is between folded words, so there ß, ĳ and և are two letters each.
- Where a part could pair with either of two others, a listed equivalent is worth a little less than
  any misspelling, and nearly being one a little less than being part of the other. But if any parts
  of two names can pair in those two ways, and some pairing makes the names close, it's taken.
