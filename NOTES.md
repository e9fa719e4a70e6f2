# Notes

## Open questions
None.

## What must always hold
1. Every sound that I wrote is in the respelling once, and in order, whatever characters my table uses. Two sounds that my scheme reads as one vowel are one sound, and a consonant that it reads as syllabic is that syllabic consonant.
2. Each syllable holds exactly one vowel or syllabic consonant, and a dot between two vowels keeps them apart.
3. A stressed short vowel keeps the consonant after it, and no division makes a cluster that I didn't allow begin a syllable.
4. Each sound gets its house spelling or one of my table's spellings for its position, and I never see a misleading sequence that those could have avoided. A house spelling gives way only to avoid one, and it never changes a word's sounds, syllables or stress.
5. A symbol that isn't in my table is reported, and never skipped, even in an optional part of an entry.
6. A syllable is in capitals just when it's marked with a primary stress.
7. The key explains every spelling that's shown, and no others.
8. Each reading of an entry is respelled exactly as if I'd typed it out as a plain transcription, and every variant's full reading is shown, in order, unless the same text already was.
9. A program that imports the package can be released.

## Other rules

### Symbols
- The longest symbol is read first, unless a shorter one leaves fewer letters unknown. A dot keeps two symbols apart, in a cluster too.
- A letter with a diacritic or a tie bar is unknown unless the table lists it in that form. So are a length mark, a hyphen and, outside an entry, parentheses. How an accent is encoded doesn't matter, in a symbol or in a spelling.
- A slash, a square bracket, a separator or a parenthesis that my table has only inside longer symbols is still punctuation. So with the symbols `/t`, `t/`, `t` and `a`, the text `/tat/` is read as t, a and t. Put the other pair of brackets around it to get the longer symbols.
- The rules for pairs and for syllabic consonants are about sounds, whichever of their symbols were written.
- A consonant is read as syllabic before a word's marks are checked and its sounds are paired, so /bɪədl/ is bih-uh-duhl.
- Sounds are paired after the symbols are found, so the ɪ of aɪ and the ə of əʊ are never in a pair. Nor is a syllabic consonant. The vowel that a pair becomes isn't paired again, and a vowel that ends a vowel pair doesn't begin a coda pair.

### Syllables
- The allowed clusters only decide where to divide, so a word may begin or end with any consonants.
- A dot, or a stress mark before a plain consonant, is where a syllable begins, unless rule 2 or 3 moves that. A stress mark right before a vowel or syllabic consonant marks no break, so /ˈnaɪtˌaʊl/ is NY-towl unless it has a dot too.
- Consonants before a word's first stress mark join its first syllable, since some sources write /sˈtɒp/. So /mˈbɛki/ is MBEK-ee, and needs m̩ to keep its first syllable.
- A short vowel with either stress keeps its consonant even if the transcription divides the word otherwise: /ˈhæ.pi/ is HAP-ee, and /ˌtæˈtuː/ is tat-OO. It stays open if a vowel, a syllabic consonant or the word's end follows it.

### Spellings and the key
- Misleading sequences are looked for within each syllable, before it's put in capitals, so a hyphen breaks one up. To avoid one, a word is never divided differently, and a spelling is never used outside its position.
- Among the ways to spell a syllable that mislead equally and keep as many house spellings, earlier sounds keep their earlier spellings, with a house spelling first.
- A sound with a house spelling still needs spellings in the table for all of its positions.
- Two spellings may have the same capitals. So in a stressed syllable, ı and i are both I, and ß is SS.
- In the English scheme, h, w, ʍ and j begin with an apostrophe anywhere after the vowel of their syllable, so /rɪˈɒhə/ is rih-O'H-uh. A house spelling gets no apostrophe added.
- In the English scheme, f, th and n are doubled only in a syllable that would be of, both, son, ton or won. So /ˈtɒn/ is TONN, but /ˈtɒnz/ is TONZ.
- Two sounds with the same spelling get a line each in a key. A combined key sorts by code point, so é comes after z.

### Entries
- Some variants may have brackets and others none. A pair is around the whole entry only if neither the first variant nor the last has a pair of its own, and then any brackets inside it are unknown symbols. A reading that has a pair around it once its parentheses are gone is accepted too, as in `/i/, (/u/)`.
- Stand-ins are replaced first, so their text may hold parentheses, brackets or a separator, and `(ᵊ)` is nested. But a comma or semicolon that separates variants is never replaced.
- An optional part is just one vowel if, taken alone, it's one symbol of a vowel. So (ər) is, and (ɪə), (ɪr) and (ə.) aren't. A part that holds only a space isn't empty.
- An entry reports an unknown symbol once for each place where it's written. After those comes its first wrong parenthesis, and then its first variant that's empty or refused.
