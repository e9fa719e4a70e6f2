# Notes

## Open questions
None.

## What must always hold
1. Every sound that I wrote is in the respelling once, and in order, whatever characters my table uses. Two vowels, or a vowel and a consonant such as r, that my scheme reads as one are one sound, and a consonant that it reads as syllabic is that syllabic consonant. In an entry, this holds of each reading.
2. Each syllable holds exactly one vowel or syllabic consonant, and a dot between two vowels keeps them apart.
3. A stressed short vowel keeps the consonant after it, and no division makes a cluster that I didn't allow begin a syllable.
4. Each sound gets one of my spellings for its position, which are its house spelling and those in the table, and I never see a misleading sequence that those spellings could have avoided.
5. A symbol that isn't in my table is reported, and never skipped, even in an optional part of an entry.
6. The stressed syllable is in capitals, and no other is.
7. The key explains every spelling that's used, and no others. An entry's key explains those of the readings shown.
8. Each reading of an entry is respelled exactly as if I'd typed it out as a plain transcription, and every variant's full reading is shown, in order, unless the same text already was.
9. A sound that has a house spelling is written that way in every position, unless that would break rule 4, since avoiding a misleading sequence outranks it.
10. A house spelling changes only letters, and never a reading's sounds, syllables or stress. A scheme with none is spelled by its table alone.
11. A program that imports the package can be released.

## Other rules
- The allowed clusters are those that begin a syllable. They only decide where to divide, so a word may begin or end with any consonants.
- A short vowel with either stress keeps its consonant even if the transcription divides the word otherwise: /ˈhæ.pi/ is HAP-ee, and /ˌtæˈtuː/ is tat-OO.
- Consonants before a word's first stress mark join its first syllable, since some sources write /sˈtɒp/. So /mˈbɛki/ is MBEK-ee, and needs m̩ to keep its first syllable.
- A dot, or a stress mark before a consonant, is where a syllable begins, unless rule 2 or 3 moves that. A stress mark right before a vowel marks no break, so /ˈnaɪtˌaʊl/ is NY-towl unless it has a dot too.
- A stressed short vowel stays open if a vowel, a syllabic consonant or the word's end follows it. It never takes a consonant from the next word.
- Only a marked primary stress is in capitals, so a secondary stress isn't, and nor is an unmarked word of one syllable. A word with two primary stresses has two syllables in capitals.
- A spelling isn't refused for having the same capitals as another. So in a stressed syllable, ı and i are both I, and ß is SS.
- The longest symbol is read first, unless a shorter one leaves fewer letters unknown. A dot keeps two symbols apart, in a cluster too.
- Vowels are paired after the symbols are found, so the ɪ of aɪ and the ə of əʊ are never in a pair. A pair is of sounds, whichever of their symbols were written, and a syllabic consonant can't be in one. The vowel that it becomes isn't paired again, even with a consonant, and a vowel that ends a vowel pair doesn't begin a coda pair.
- A letter with a diacritic or a tie bar is unknown unless the table lists it in that form. So are a length mark, a hyphen and, outside an entry, parentheses. How an accent is encoded doesn't matter.
- Misleading sequences are looked for within each syllable, before it's put in capitals. A hyphen breaks one up.
- A spelling is never used outside its position. If only that would avoid a misleading sequence, the sequence stays, and the result names it.
- If every way to spell a syllable misleads, one with the fewest occurrences is used. Among equals, the one that keeps the most house spellings is, and then earlier sounds keep their earlier spellings, with a house spelling first. A word is never divided differently to avoid a sequence.
- A sound with a house spelling still needs spellings in the table for all of its positions. Two house spellings are the same if they differ only in how an accent is encoded.
- In the English scheme, h, w, ʍ and j begin with an apostrophe anywhere after the vowel of their syllable, even after another consonant. So /rɪˈɒhə/ is rih-O'H-uh. A house spelling gets no apostrophe added.
- In the English scheme, a syllable that would be of, both, son, ton or won is off, botth, sonn, tonn or wonn. No other syllable doubles f, th or n, not even a plural, so /ˈtɒnz/ is TONZ.
- A respelling's key is in order of first use. Two sounds with the same spelling get a line each, and a combined key has them in order of their symbols. It sorts by code point, so é comes after z.
- A slash, a square bracket, a separator or a parenthesis that my table has only inside longer symbols is still punctuation. So with the symbols `/t`, `t/`, `t` and `a`, the text `/tat/` is read as t, a and t. Put the other pair of brackets around it to get the longer symbols.
- A consonant is read as syllabic before a word's marks are checked and its sounds are paired, so /bɪədl/ is bih-uh-duhl. The rule and its exceptions are about sounds, whichever of their symbols were written. A stress mark before a syllabic consonant is no break, as before a vowel.
- Some of an entry's variants may have brackets and others none. A pair is around the whole entry only if neither the first variant nor the last has a pair of its own, and then any brackets inside it are unknown symbols. A reading that has a pair around it once its parentheses are gone is accepted too, as in `/i/, (/u/)`.
- Stand-ins are replaced first, so their text may hold parentheses, brackets or a separator, and `(ᵊ)` is nested. But a comma or semicolon that separates variants is never replaced. A stand-in is replaced even inside a longer symbol.
- An optional part is just one vowel if, taken alone, it's one symbol of a vowel. So (ər) is, and (ɪə), (ɪr) and (ə.) aren't. A part that holds only a space isn't empty. A loose consonant is "right after" it only if no mark is between them.
- An entry reports an unknown symbol once for each place where it's written. After those comes its first wrong parenthesis, and then its first variant that's empty or refused.
