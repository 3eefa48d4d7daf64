# Reviews

## 2027-01-08, at 7e12e1d
In each example, the record is a former client and the party is an opponent, which the table calls a
conflict.

### Bug: one slip at և, ำ or a letter like them clears a former client

| Party | Record | The slip |
|-|-|-|
| Սվակ Պետրոսյան | Սևակ Պետրոսյան | The Armenian և (U+0587) is wrong. |
| Սակ Պետրոսյան | Սևակ Պետրոսյան | It's missing. |
| Սաևկ Պետրոսյան | Սևակ Պետրոսյան | It's transposed. |
| สมชาย คมดี | สมชาย คำดี | The Thai ำ (U+0E33) is wrong. |
| สมชาย คดี | สมชาย คำดี | It's missing. |
| ສົມພອນ ຄມດີ | ສົມພອນ ຄຳດີ | The Lao ຳ (U+0EB3) is wrong. |

**The right answer** is a possible conflict. Each record is complete, and by rule 6 in NOTES.md one
slip in a word of three or more letters, as it's written, never hides such a name. README.md allows
any script. The owner accepted this for ĳ, ﬁ and ᾳ, but named only those three, and these are
everyday letters in their languages.

**The program** says clear, with no match. So it does with the party and the record exchanged in the
first and fourth rows, and for a wrong letter in place of the Devanagari U+095B or the Bengali
U+09DF. A slip at another letter is found: Ավամ Պետրոսյան is close to Արամ Պետրոսյան.

### Gaps for the owner to decide
These follow the rules as they're written, but each party is clear, with no match.

| Party | Record | Rule |
|-|-|-|
| Anil Kumar Das | A. K. Das, Mr. Das, or Das (first name unknown) | Das is set aside as a particle. Anil Kumar Roy does find A. K. Roy. |
| Wei Ming Du | Mr Du | So is Du. |
| Dona Garcia Lopez | Donna Garcia | Dona is set aside as a title. |
| Dayton Housing Authority | Housing Authority 2019, or Housing Authority #2 | A number is an own part. Without it, the match is close. |
| Maria Real | Mrs Real 2019 | Real is a business word, even as a family name. She does find Mrs Real. |
| Birch Rentals | Oak Rental ??? | The exception for a missing piece takes the very same business word. |
| Elm Real Estate | El m Real Estate | A stray space isn't a slip. |
| J & J Property Management | J & J LLC, or J & J Rentals | Initials make no match alone, even if they're all of a company's own parts. |
| Garcia et al., Estate of Garcia, Mr. or Mrs. Garcia, or Judge Garcia | Elena Garcia | Any unlisted word makes a family name complete. |
| Elena Garcia | Garcia et al., Garcia (deceased), or Mrs. Garcia-Lopez | A record of two parts needs two pairs, though it has no given name. |
| Señora Garcia Lopez, or Mrs. Garcia - Lopez | Elena Garcia | Any two full words are complete. |
| `Maria Elena _ _ _`, Maria Elena N / A, or Maria Elena L. N. U. | Maria Garcia | With spaces in it, a mark or a placeholder isn't recognized. |

All seven of the limits in README.md also clear their party, as it says.

### What was tried, and found nothing else
- A separate model of README.md's matching rules agreed on who matches, how closely and at what
  distance, for 5.2 million pairs of drawn names. They mixed particles, titles, initials, numbers,
  business words, half-known records, ß and þ, long words, Cyrillic and Han. Groups and up to 6,000
  people were added in a shuffled order.
- About 165,000 drawn slips, in the party and in the record, many of them to or from a listed word.
- About 32,000 Unicode characters in a name that was reordered, recased or normalized, and 30,000
  names of drawn punctuation and odd letters. Nothing panicked, and no reordered name was lost.
- Repeated ids and aliases, a blank alias, missing and misspelled roles, and control characters in a
  printed name.
- Registers of 300,000: all with one name, all aliases of one person, numbered companies, property
  managers, long words, Cyrillic and Han. Also a party with 5,000 aliases, and a word of 20,000
  letters. The slowest check took about 3 s, for a name of 1,000 words.

## 2027-01-08, at 7be6c92
A second review, which looked where the first didn't. Again, each record is a former client and each
party is an opponent.

### Bug 1: a Hebrew or Armenian hyphen makes a family name complete, and clears it

| Party | Record | The hyphen |
|-|-|-|
| Mrs. כהן־לוי | שרה כהן | The Hebrew maqaf, U+05BE |
| Mr. בן־דוד | משה דוד | The same |
| Mr. Տեր֊Պետրոսյան | Արամ Պետրոսյան | The Armenian hyphen, U+058A |
| Mrs. ガルシア゠ロペス | マリア ガルシア | The Japanese double hyphen, U+30A0 |

**The right answer** is incomplete. By NOTES.md, a hyphenated word is one word when deciding whether
a name is complete, and by rules 4 and 7 a title with one name beside it is never clear.

**The program** says clear, with no match, and does so for the first row without its title too. With
an ASCII hyphen, each of the four is incomplete.

### Bug 2: some scripts' digits don't count as digits, and a former client is cleared

| Party | Record | The digits | The right answer |
|-|-|-|-|
| રમેશ પટેલ | પટેલ ૨૦૧૯ | Gujarati | Possible conflict |
| ਹਰਜੀਤ ਗਿੱਲ | Mr ਗਿੱਲ ੨੦੧੯ | Gurmukhi | Possible conflict |
| Elena Garcia | Mrs Garcia ២០១៩ | Khmer | Possible conflict |
| Mrs Garcia Apt૪ | Elena Garcia | Gujarati | Incomplete |

**Why:** README.md allows any script, and calls a record half known if it would be a one-word name
without its words that have a digit. By NOTES.md, such a word isn't a full word.

**The program** says clear, with no match. It's right with ASCII, Arabic, Devanagari or Burmese
digits, and wrong with 52 of the 66 sets that were tried, including Tamil, Telugu, Lao and Tibetan.

### Bug 3: a row of some marks isn't seen as something missing
The party is `Maria Elena ¯¯¯` (U+00AF) or `Maria Elena '''`, and the record is Maria Garcia.

**The right answer** is incomplete. By NOTES.md, three of any mark but a comma say that something is
missing.

**The program** says clear. So it does with the party and the record exchanged, against rule 8, and
for rows of ‾ (U+203E), ‗ (U+2017) or ¨ (U+00A8). These are unusual ways to write a blank.

### Bug 4: someone is shown under a worse name, because of an unrelated person
Add Marta Garza, and then another person, Maria Garcia, who has the alias Marta Garza. Check "Mrs.
Maria Garcia".

**The right answer** shows the second person as Maria Garcia, with both parts the same. NOTES.md
lists each person "under their closest name".

**The program** shows only `"Mrs. Maria Garcia" is close to "Marta Garza", an alias of "Maria
Garcia"`, with three letter changes in all. Likewise, a Marta Garza who has the alias Maria Garcia
is shown only as Marta Garza, so the reviewer never sees the alias that agrees in every part. It is
shown if an unrelated Maria Garcia was added first.

The verdict is right, and both names are `:close`. If that's all that the owner means by closest,
this is a gap instead.

### Gaps for the owner to decide
These follow the rules as they're written, or no rule covers them. Each party is clear, with no
match.

| Party | Record | Rule |
|-|-|-|
| John David Smith | JD Smith | Two initials without periods pair as one word. He does find J.D. Smith. README.md's limit only has the party written that way. |
| Raúl Muñoz | Ra?l Mu?oz, or the same with U+FFFD | A lost letter splits its word. He does find "Ral Muoz". |
| Maria Muñoz | Maria MuÃ±oz | So does UTF-8 that was read as Latin-1, in a party too, and that name counts as complete. |
| Elena Garcia | Garcia (landlord's brother) | A possessive description is compared as a name, so this needs two pairs. She does find "Garcia (landlord)" and "Garcia (client's brother)". |
| John McDonald, or John O'Brien | Mr. Mc Donald, or Mr. O Brien | A family name with a space in it needs two pairs. |
| Acme Homes, or Citibank Mortgage | Acme, L.P., Acme PLLC, or Citibank, N.A. | So does a company with such an ending. Acme Homes does find Acme LP. |
| Elena Garcia | Mrs Garxxx | The Xs are compared as letters. She does find "Mrs Gar???". |
| Li Na | LiNa | Each half only pairs as an initial. |
| Fco. García, or Jas. Smith | Francisco García, or James Smith | An abbreviation with a vowel is a full word. |
| Mrs. John Smith, or Baby Boy Garcia | Mary Smith, or Luis Garcia | Any two full words are complete. |
| Sra. Marcel·lina, or Sra. Marceŀlina | Marcellina Puig | The Catalan middle dot splits one name into two full words. |
| Mr. נג׳אר | עלי נג'אר | So does the Hebrew geresh, U+05F3. With an apostrophe for it, he's found. |
| 王某, or 김OO | 王伟, or 김민수 | Chinese and Korean stand-ins aren't listed. |
| Maria Elena --, Maria Elena ——, or Maria Elena N.A. | Maria Garcia | These don't mark anything as missing. Nor does an Arabic blank that's drawn with U+0640. |

Two more give too many matches:
- A party with the alias "N/A" is an exact match, and a possible conflict, with every former client
  who has the alias "N/A", "-" or a blank one. That also covers up a real match: Maria Garsia's with
  Maria Garcia is then explained only as `"N/A" is ""`, just like the strangers'.
- "Birch Property Management, L.P." still finds Oak Property Management, since "P." can pair with
  "Property". README.md has that rule, but L.P. is a common ending for a landlord.

### What was tried, and found nothing else
- 30,000 planted matches, by pieces of words, initials, slips and groups, in Latin, Cyrillic and
  mixed words, as names and as aliases. Each was checked while the register grew to 330,000, with
  groups added along the way, and again at the end. All were found.
- Sweeps of Unicode's marks, hyphens, apostrophes, question marks, digits and spaces, for whether a
  name is complete. Arabic and Hebrew vowel points, Persian forms, Turkish, Greek and Vietnamese.
- README.md's example, through `stet add` in another project, and its demo and benchmark for 300,000.
- Changing a copy of a register, adding everyone and the starter list twice, eight tasks that check
  at once, no parties and an empty role table.
- One group of 1,152 spellings, about 90,000 overlapping groups, 300,000 records that are all half
  known or all have ß, records that list 40 people, and 100,000 periods, hyphens or accents in a name.
- Very many groups are slow to add to 300,000 people. A Latin spelling for each of 97,000 Cyrillic
  family names took 22 s, and 20,000 took 58 s where the invented names were all much alike.
