# Notes

## Open questions
None.

## What must always hold
1. Every sound that I wrote is in the respelling once, and in order, whatever characters my table uses. Two sounds that my scheme reads as one vowel are one sound, and a consonant that it reads as syllabic is that syllabic consonant.
2. Each syllable holds exactly one vowel or syllabic consonant, and a dot between two vowels keeps them apart.
3. A stressed short vowel keeps the consonant after it, and no division makes a cluster that I didn't allow begin a syllable.
4. Each sound gets its house spelling or one of my table's spellings for its position, and I never see a misleading sequence that those could have avoided. A house spelling gives way only to avoid one, and it never changes a word's sounds, syllables or stress.
5. A symbol that isn't in my table is reported, and never skipped, even in an optional part of an entry.
6. A syllable is in capitals just when it's marked with a primary stress.
7. The key explains every spelling that's shown, and no others.
8. Each reading of an entry is respelled exactly as if I'd typed it out as a plain transcription, and every variant's full reading is shown, in order, unless the same text already was.
9. A program that imports the package can be released.

## Other rules

### Symbols
- The longest symbol is read first, unless a shorter one leaves fewer letters unknown. A dot keeps two symbols apart, in a cluster too.
- A letter with a diacritic or a tie bar is unknown unless the table lists it in that form. So are a length mark, a hyphen and, outside an entry, parentheses. How an accent is encoded doesn't matter, in a symbol or in a spelling.
- A character that my scheme lists on its own, as a symbol or a mark, is never a bracket, a separator, a parenthesis or a stand-in, and listing one bracket or parenthesis turns off its partner too. One that's only inside longer symbols is still punctuation. So with the symbols `/t`, `t/`, `t` and `a`, the text `/tat/` is read as t, a and t. Put the other pair of brackets around it to get the longer symbols.
- Pairs, syllabic forms and house spellings are about sounds, whichever of their symbols were written.
- A consonant is read as syllabic before a word's marks are checked and its sounds are paired, so /bɪədl/ is bih-uh-duhl.
- Sounds are paired after the symbols are found, so the ɪ of aɪ and the ə of əʊ are never in a pair. Nor is a syllabic consonant. The vowel that a pair becomes isn't paired again, and a vowel that ends a vowel pair doesn't begin a coda pair.

### Syllables
- The allowed clusters only decide where to divide, so a word may begin or end with any consonants.
- A break is where a syllable begins, unless rule 2 or 3 moves that. A stress mark right before a vowel or syllabic consonant marks no break, so /ˈnaɪtˌaʊl/ is NY-towl unless it has a dot too.
- Consonants before a word's first stress mark join its first syllable, since some sources write /sˈtɒp/. So /mˈbɛki/ is MBEK-ee, and needs m̩ to keep its first syllable.
- A short vowel with either stress keeps its consonant even if the transcription divides the word otherwise: /ˈhæ.pi/ is HAP-ee, and /ˌtæˈtuː/ is tat-OO. It stays open if a vowel, a syllabic consonant or the word's end follows it.

### Spellings and the key
- Misleading sequences are looked for within each syllable, before it's put in capitals, so a hyphen breaks one up. To avoid one, a word is never divided differently, and a spelling is never used outside its position.
- Among the ways to spell a syllable that mislead equally and keep as many house spellings, earlier sounds keep their earlier spellings, with a house spelling first.
- The vowel that a pair becomes, and a consonant that's read as syllabic, have house spellings of their own. So `l̩ | el` makes /ˈteɪbl/ TAY-bel, and one for `l` leaves it alone.
- Two spellings may have the same capitals. So in a stressed syllable, ı and i are both I, and ß is SS.
- In the English scheme, h, w, ʍ and j begin with an apostrophe anywhere after the vowel of their syllable, so /rɪˈɒhə/ is rih-O'H-uh. A house spelling gets no apostrophe added.
- In the English scheme, f, th and n are doubled only in a syllable that would be of, both, son, ton or won. So /ˈtɒn/ is TONN, but /ˈtɒnz/ is TONZ.
- Two sounds with the same spelling get a line each in a key. A combined key sorts by code point, so é comes after z.

### Entries
- Some variants may have brackets and others none. A pair is around the whole entry only if neither the first variant nor the last has a pair of its own, and then any brackets inside it are unknown symbols. A reading that has a pair around it once its parentheses are gone is accepted too, as in `/i/, (/u/)`.
- Stand-ins are replaced first, and only once, so their text may hold parentheses, brackets or a separator, and `(ᵊ)` is nested. A comma or semicolon that separates variants is never replaced. A stand-in is replaced even inside a longer symbol, so with the symbol `t'` added to the English scheme, the entry `t'a` is read as `tˈa`.
- Every separator splits the entry, so a name that's printed as "Smith, John" is two variants, and parentheses have to match within each.
- An optional part is just one vowel if, taken alone, it's one symbol of a vowel. So (ər) is, and (ɪə), (ɪr) and (ə.) aren't. A part that holds only a space isn't empty. A loose consonant is "right after" a part only if no mark is between them, so `/ˈhɛl(ə).nti/` is "HEL-uhn-tee or HELN-tee".
- An error's offsets count bytes in my text. An entry reports an unknown symbol as I wrote it, once for each place. After those comes its first wrong parenthesis, and then its first variant that's empty or refused.

### Schemes
- A line is a comment if its first word begins with `#`. Later in a line, `#` is a symbol or a word like any other, but on a line of marks only the last word may begin with it. So `syllable_break - #` is accepted, and `secondary_stress % # as in SAMPA` is refused.
- A house spelling may stand anywhere in the scheme. It's refused if it names a position, if its symbol isn't a sound, if the table wouldn't accept its letters, or if its sound has a different one. The sound still needs spellings in the table for all of its positions.
- A stand-in is one character with any diacritics, and its text can't be empty.
