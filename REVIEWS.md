# Reviews

## 2027-01-09, at 25dc3b7
One bug, and some gaps for the owner. All were seen with the English scheme, through a caller that isn't committed.

### Bug: an unstressed ɪə or ʊə loses a syllable when an r follows it
| Word | Input | Right answer | What it gave |
|-|-|-|-|
| happier | the entry `/ˈhæpɪə(r)/` | HAP-ih-er or HAP-ih-uh | HAP-eer or HAP-ih-uh |
| carrier | /ˈkærɪər/ | KARR-ih-er | KARR-eer |
| deteriorate | /dɪˈtɪərɪəreɪt/ | dih-TEER-ih-er-ayt | dih-TEER-eer-ayt |
| valuer | /ˈvæljʊər/ | VAL-yuu-er | VAL-yoor |

README.md says that "an unstressed ɪə or ʊə is always two in a word that has any other syllable". These words have the extra syllable when they're said, and get it with no r (/ˈhæpɪə/ is HAP-ih-uh) or with a dot (/ˈhæpɪ.ər/ is HAP-ih-er). There's no warning, and the entry's two readings disagree on how many syllables happier has.

README.md also says that a listed symbol is always one sound, but doesn't give this as a limit. Keeping to the first sentence has a price: the entry `/ˈʃeɪkspɪə(r)/` now begins with SHAYK-speer, which is right for that name.

### For the owner to decide
None of these breaks a rule in README.md or NOTES.md, but each can mislead a reader, with no warning.

1. **A house spelling gives way to the misleading list, even where it's the right spelling.** This is the open question in NOTES.md, and the ticket says "in every position". It reaches further than GHIV, since the list was written for the table's spellings. With `ʊ | oo`, pull is POOL, but book is BUUK, foot is FUUT and good is GHOOD. With `oʊ | o`, most is MOSST and both is BOTTH, just as /ˈmɒst/ and /ˈbɒθ/ are.
2. **Some respellings are still other words, or are read wrongly.** Talc, /ˈtælk/, is TALK. Thigh, /ˈθaɪ/, is THY. /ˈstʃuːpɪd/ is SCHOO-pid, whose sch reads as in school. README.md says that the list is made by hand.
3. **A stress mark doesn't give a loose consonant its syllable if a vowel is next.** Middle-aged, /ˌmɪdlˈeɪdʒd/, is mid-LAYJD, though README.md offers such a mark as the cure for /ˈmɪdlweɪt/. Barrel as /ˈbærl/ is BARRL.
4. **A short reading can be one that nobody can say.** The entry `/ˈmɒd(ə)rn/` is "MOD-ern or MODRN", and `/ˈsɛnt(ə)r/` is "SEN-ter or SENTR".
5. **A stressed pair gains an r that the word never has.** Cruel, /ˈkrʊəl/, is KROORL, fluent, /ˈflʊənt/, is FLOOHRNT, and theatre, /ˈθɪətə/, is THEER-tuh. README.md gives only Ian.
6. **An e before əʊ becomes the vowel of hair.** Matteo as /mæˈteəʊ/ is ma-TAIR-uu, since the longest symbol is read first.
7. **A house spelling can hide a consonant.** With `h | h`, /rɪˈɒhə/ and /rɪˈəʊə/ are both rih-OH-uh again.

The limits that the owner has already accepted are as they're described: /ˈmɪdlweɪt/ is MIDL-wayt, /ˈɪən/ is EERN, /ˈtɑɪm/ is TAH-im, /mˈbɛki/ is MBEK-ee, `/ˈhɛl(ə).nti/` also gives HELN-tee, and a stand-in is replaced inside an added `t'`.

### Tried, with nothing else found
- About 300 words and entries in several dictionaries' notations, read by eye, and README.md's code from a separate project.
- Every assigned Unicode character inside a word and an entry. None was skipped.
- 900,000 random entries with stray diacritics, tie bars and brackets, in three schemes, one with odd stand-ins and one that lists punctuation. None panicked, and each unknown symbol was at its reported offset.
- 60,000 entries built from known readings, whose texts and keys all matched.
- Ten random sets of house spellings on 40,000 words. No sound, syllable or stress changed.
- Schemes that are empty, doubled, have CR LF line ends, or have wrong house lines.
- Thirteen kinds of long input, at 20,000 and 80,000 repeats. Time grew about linearly, and none took a second.
