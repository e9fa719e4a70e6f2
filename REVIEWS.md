# Reviews

## 2027-01-09, at 25dc3b7
One bug, and some gaps for the owner. All were seen with the English scheme, through a caller that isn't committed.

### Bug: an unstressed ɪə or ʊə loses a syllable when an r follows it
| Word | Input | Right answer | What it gave |
|-|-|-|-|
| happier | the entry `/ˈhæpɪə(r)/` | HAP-ih-er or HAP-ih-uh | HAP-eer or HAP-ih-uh |
| carrier | /ˈkærɪər/ | KARR-ih-er | KARR-eer |
| deteriorate | /dɪˈtɪərɪəreɪt/ | dih-TEER-ih-er-ayt | dih-TEER-eer-ayt |
| valuer | /ˈvæljʊər/ | VAL-yuu-er | VAL-yoor |

README.md says that "an unstressed ɪə or ʊə is always two in a word that has any other syllable". These words have the extra syllable when they're said, and get it with no r (/ˈhæpɪə/ is HAP-ih-uh) or with a dot (/ˈhæpɪ.ər/ is HAP-ih-er). There's no warning, and the entry's two readings disagree on how many syllables happier has.

README.md also says that a listed symbol is always one sound, but doesn't give this as a limit. Keeping to the first sentence has a price: the entry `/ˈʃeɪkspɪə(r)/` now begins with SHAYK-speer, which is right for that name.

### For the owner to decide
None of these breaks a rule in README.md or NOTES.md, but each can mislead a reader, with no warning.

1. **A house spelling gives way to the misleading list, even where it's the right spelling.** This is the open question in NOTES.md, and the ticket says "in every position". It reaches further than GHIV, since the list was written for the table's spellings. With `ʊ | oo`, pull is POOL, but book is BUUK, foot is FUUT and good is GHOOD. With `oʊ | o`, most is MOSST and both is BOTTH, just as /ˈmɒst/ and /ˈbɒθ/ are.
2. **Some respellings are still other words, or are read wrongly.** Talc, /ˈtælk/, is TALK. Thigh, /ˈθaɪ/, is THY. /ˈstʃuːpɪd/ is SCHOO-pid, whose sch reads as in school. README.md says that the list is made by hand.
3. **A stress mark doesn't give a loose consonant its syllable if a vowel is next.** Middle-aged, /ˌmɪdlˈeɪdʒd/, is mid-LAYJD, though README.md offers such a mark as the cure for /ˈmɪdlweɪt/. Barrel as /ˈbærl/ is BARRL.
4. **A short reading can be one that nobody can say.** The entry `/ˈmɒd(ə)rn/` is "MOD-ern or MODRN", and `/ˈsɛnt(ə)r/` is "SEN-ter or SENTR".
5. **A stressed pair gains an r that the word never has.** Cruel, /ˈkrʊəl/, is KROORL, fluent, /ˈflʊənt/, is FLOOHRNT, and theatre, /ˈθɪətə/, is THEER-tuh. README.md gives only Ian.
6. **An e before əʊ becomes the vowel of hair.** Matteo as /mæˈteəʊ/ is ma-TAIR-uu, since the longest symbol is read first.
7. **A house spelling can hide a consonant.** With `h | h`, /rɪˈɒhə/ and /rɪˈəʊə/ are both rih-OH-uh again.

The limits that the owner has already accepted are as they're described: /ˈmɪdlweɪt/ is MIDL-wayt, /ˈɪən/ is EERN, /ˈtɑɪm/ is TAH-im, /mˈbɛki/ is MBEK-ee, `/ˈhɛl(ə).nti/` also gives HELN-tee, and a stand-in is replaced inside an added `t'`.

### Tried, with nothing else found
- About 300 words and entries in several dictionaries' notations, read by eye, and README.md's code from a separate project.
- Every assigned Unicode character inside a word and an entry. None was skipped.
- 900,000 random entries with stray diacritics, tie bars and brackets, in three schemes, one with odd stand-ins and one that lists punctuation. None panicked, and each unknown symbol was at its reported offset.
- 60,000 entries built from known readings, whose texts and keys all matched.
- Ten random sets of house spellings on 40,000 words. No sound, syllable or stress changed.
- Schemes that are empty, doubled, have CR LF line ends, or have wrong house lines.
- Thirteen kinds of long input, at 20,000 and 80,000 repeats. Time grew about linearly, and none took a second.

## 2027-01-09, again, at 6b22491
This review looked where the one above didn't: at shipping a program that imports the package, at entries in other schemes, at large schemes, and at American notation. It found two more bugs. The code hasn't changed, so the bug and the gaps above are still open.

### Bug 1: a program that imports the package can't be released
1. In an empty folder, run `stet new . tool`, and delete the starter's files in src/ and test/.
2. Run `stet add PATH/TO/THIS/FOLDER local/respell`.
3. Save README.md's first example as src/main.stet, and run `stet check --fix` and then `stet release`.

It should write out/main, since SPEC.md asks for "a package that other programs import", and a release is how a program ships. After about 45 seconds, it gave this, and built nothing:
```text
deps/local.respell/core/misleading.stet:81: not proved: its proof doesn't get past `tokens_of`, and Stet can't say why.
  This may be a gap in Stet, so please report it, with the program.
…
release: FAILED: the claim at deps/local.respell/core/misleading.stet:81 isn't proved.
```
- `stet prove` and `stet prove --thorough` fail in that program too. The release failed in the same way for a larger program, and for a library that calls only `respell_entry`. A program that makes a `Respeller` and respells nothing is released.
- **It used to work.** The same steps release the example with the package at 89e6cc5 and at 8ecc5ef. They fail at the next commit, b8b0f26, and at 630284d.
- The gate can't show it. In this repository, `stet prove --thorough` and `stet release` pass. In the importing program, so do `stet check`, `stet build` and `stet prove deps`, and the built program prints the right answer.

### Bug 2: the h of hw is put at the end of the syllable before
American dictionaries write wh as hw or (h)w. These are with the English scheme, and none has a warning.

| Word | Input | Right answer | What it gave |
|-|-|-|-|
| awhile | /əˈhwaɪl/ | uh-HWIGHL | uh'h-WIGHL |
| meanwhile | /ˈmiːn.hwaɪl/ | MEEN-hwighl | MEEN'H-wighl |
| overwhelm | /ˌoʊvərˈhwɛlm/ | oh-ver-HWELM | oh-ver'h-WELM |
| nowhere | the entry `/ˈnoʊˌ(h)wɛər/` | NOH-hwair or NOH-wair | NOH'H-wair or NOH-wair |

Each input marks the syllable as beginning at the h, no stressed short vowel comes before it, and nobody says an h at the end of "mean". The same sound is right at the start of a word (/ˈhwɪtʃ/ is HWITCH) and as ʍ (/əˈʍaɪl/ is uh-WHIGHL). The division does keep to rule 3 of NOTES.md, given the scheme's clusters. It's a bug because that scheme is the package's own, and says that it's for British or American English.

### For the owner to decide
None of these breaks a rule in README.md or NOTES.md, but each can mislead a reader, with no warning.

1. **American ɪr and ɛr look like the vowel of fur.** Beard, /ˈbɪrd/, is BIRRD, pierce is PIRRSS, hair, /ˈhɛr/, is HERR, and wear is WERR. These are common words in a common notation. tests/dictionaries.tests expects nirr, so it looks deliberate.
2. **A comment at the end of a scheme's line can drop sounds.** NOTES.md says that only a whole line can be a comment, but README.md doesn't. With `secondary_stress % # as in SAMPA` added to the English scheme, "as" and "in" become stress marks, and /ˈmɑrtinɛz/ is MAR-tez, where it was MAR-tee-nez.
3. **An unstressed ɒ that ends its syllable looks like the vowel of go.** Novella, /nɒˈvɛlə/, is no-VEL-uh, and /ɡɒˈlaɪəθ/ is go-LY-uhth. The vowels of bed, sit and cup have another spelling for that position.
4. **An h before the vowel runs into the consonant before it.** Dharma, /ˈdhɑːrmə/, is DHAR-muh, just as /ˈðɑːrmə/ is, and /ˈphuːkɛt/ is PHOO-ket.
5. **Two vowels can become one.** Drawing, as the entry `/ˈdrɔ(r)ɪŋ/`, is "DROR-ing or DROYNG", and /ˈdrɔɪŋ/ needs a dot too. This is like gap 6 above.
6. **An optional ə before a marked syllabic consonant adds a syllable.** The entry `/ˈlɪt(ə)l̩/` is "LIT-uh-uhl or LIT-uhl".
7. **Oxford's əː and ɛː don't take an r as ɜː and ɛə do.** The entry `/ˈfəː(r)/` is "FURR or FUR", and `/ˈhɛː(r)/` is "HAIRR or HAIR", while `/ˈfɜː(r)/` is just FUR.

### Tried, with nothing else found
- About 359,000 entries in 6,000 random schemes, against a new model of the rules in README.md and NOTES.md. The schemes had every kind of line, in any order, with overlapping symbols, listed punctuation and accents encoded both ways. The two agreed on which were refused, and on the text and key of all 134,702 others.
- 20,000 entries in each of eight large schemes, with up to 300,000 misleading sequences, 4,000 clusters, 5,000 sounds or stand-ins, or a symbol of 1,000 letters. The slowest took a second, against half a second for the English scheme.
- Schemes changed in code, with sounds reversed or added, marks replaced or removed, and empty items.
- One `Respeller` used by 400 tasks at once, and the package called from another project's tests.
- The demo, with arguments that are empty, refused or not UTF-8.
