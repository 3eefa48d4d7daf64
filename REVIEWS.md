# Reviews

## 2027-01-08, at 7e12e1d
In each example, the record is a former client and the party is an opponent, which the table calls a
conflict.

### Bug: one slip at և, ำ or a letter like them clears a former client

| Party | Record | The slip |
|-|-|-|
| Սվակ Պետրոսյան | Սևակ Պետրոսյան | The Armenian և (U+0587) is wrong. |
| Սակ Պետրոսյան | Սևակ Պետրոսյան | It's missing. |
| Սաևկ Պետրոսյան | Սևակ Պետրոսյան | It's transposed. |
| สมชาย คมดี | สมชาย คำดี | The Thai ำ (U+0E33) is wrong. |
| สมชาย คดี | สมชาย คำดี | It's missing. |
| ສົມພອນ ຄມດີ | ສົມພອນ ຄຳດີ | The Lao ຳ (U+0EB3) is wrong. |

**The right answer** is a possible conflict. Each record is complete, and by rule 6 in NOTES.md one
slip in a word of three or more letters, as it's written, never hides such a name. README.md allows
any script. The owner accepted this for ĳ, ﬁ and ᾳ, but named only those three, and these are
everyday letters in their languages.

**The program** says clear, with no match. So it does with the party and the record exchanged in the
first and fourth rows, and for a wrong letter in place of the Devanagari U+095B or the Bengali
U+09DF. A slip at another letter is found: Ավամ Պետրոսյան is close to Արամ Պետրոսյան.

### Gaps for the owner to decide
These follow the rules as they're written, but each party is clear, with no match.

| Party | Record | Rule |
|-|-|-|
| Anil Kumar Das | A. K. Das, Mr. Das, or Das (first name unknown) | Das is set aside as a particle. Anil Kumar Roy does find A. K. Roy. |
| Wei Ming Du | Mr Du | So is Du. |
| Dona Garcia Lopez | Donna Garcia | Dona is set aside as a title. |
| Dayton Housing Authority | Housing Authority 2019, or Housing Authority #2 | A number is an own part. Without it, the match is close. |
| Maria Real | Mrs Real 2019 | Real is a business word, even as a family name. She does find Mrs Real. |
| Birch Rentals | Oak Rental ??? | The exception for a missing piece takes the very same business word. |
| Elm Real Estate | El m Real Estate | A stray space isn't a slip. |
| J & J Property Management | J & J LLC, or J & J Rentals | Initials make no match alone, even if they're all of a company's own parts. |
| Garcia et al., Estate of Garcia, Mr. or Mrs. Garcia, or Judge Garcia | Elena Garcia | Any unlisted word makes a family name complete. |
| Elena Garcia | Garcia et al., Garcia (deceased), or Mrs. Garcia-Lopez | A record of two parts needs two pairs, though it has no given name. |
| Señora Garcia Lopez, or Mrs. Garcia - Lopez | Elena Garcia | Any two full words are complete. |
| `Maria Elena _ _ _`, Maria Elena N / A, or Maria Elena L. N. U. | Maria Garcia | With spaces in it, a mark or a placeholder isn't recognized. |

All seven of the limits in README.md also clear their party, as it says.

### What was tried, and found nothing else
- A separate model of README.md's matching rules agreed on who matches, how closely and at what
  distance, for 5.2 million pairs of drawn names. They mixed particles, titles, initials, numbers,
  business words, half-known records, ß and þ, long words, Cyrillic and Han. Groups and up to 6,000
  people were added in a shuffled order.
- About 165,000 drawn slips, in the party and in the record, many of them to or from a listed word.
- About 32,000 Unicode characters in a name that was reordered, recased or normalized, and 30,000
  names of drawn punctuation and odd letters. Nothing panicked, and no reordered name was lost.
- Repeated ids and aliases, a blank alias, missing and misspelled roles, and control characters in a
  printed name.
- Registers of 300,000: all with one name, all aliases of one person, numbered companies, property
  managers, long words, Cyrillic and Han. Also a party with 5,000 aliases, and a word of 20,000
  letters. The slowest check took about 3 s, for a name of 1,000 words.
