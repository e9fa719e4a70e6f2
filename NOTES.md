# Notes

## Open questions
- **If a table has `/`, `[` or `]` only inside longer symbols, is a pair around the whole text still brackets?** We say yes, since only a character that's listed on its own rules them out. So with the symbols `/t`, `t/`, `t` and `a`, the text `/tat/` is read as t, a and t, with no warning. Put the other pair around it to get the longer symbols.

## What must always hold
1. Every sound that I wrote is in the respelling once, and in order, whatever characters my table uses. A pair of vowels that my scheme reads as one is one sound.
2. Each syllable holds exactly one vowel or syllabic consonant, and a dot between two vowels keeps them apart.
3. A stressed short vowel keeps the consonant after it, and no division makes a cluster that I didn't allow begin a syllable.
4. Each sound gets one of my spellings for its position, and I never see a misleading sequence that those spellings could have avoided.
5. A symbol that isn't in my table is reported, and never skipped.
6. The stressed syllable is in capitals, and no other is.
7. The key explains every spelling that's used, and no others.

## Other rules
- The allowed clusters are those that begin a syllable. They only decide where to divide, so a word may begin or end with any consonants.
- A short vowel with either stress keeps its consonant even if the transcription divides the word otherwise: /ˈhæ.pi/ is HAP-ee, and /ˌtæˈtuː/ is tat-OO.
- Consonants before a word's first stress mark join its first syllable, since some sources write /sˈtɒp/. So /mˈbɛki/ is MBEK-ee, and needs m̩ to keep its first syllable.
- A dot, or a stress mark before a consonant, is where a syllable begins, unless rule 2 or 3 moves that. A stress mark right before a vowel marks no break, so /ˈnaɪtˌaʊl/ is NY-towl unless it has a dot too.
- A stressed short vowel stays open if a vowel, a syllabic consonant or the word's end follows it. It never takes a consonant from the next word.
- Only a marked primary stress is in capitals, so a secondary stress isn't, and nor is an unmarked word of one syllable. A word with two primary stresses has two syllables in capitals.
- A spelling isn't refused for having the same capitals as another. So in a stressed syllable, ı and i are both I, and ß is SS.
- The longest symbol is read first, unless a shorter one leaves fewer letters unknown. A dot keeps two symbols apart, in a cluster too.
- Vowels are paired after the symbols are found, so the ɪ of aɪ and the ə of əʊ are never in a pair. A pair is of sounds, whichever of their symbols were written, and a syllabic consonant can't be in one. The vowel that it becomes isn't paired again.
- A letter with a diacritic or a tie bar is unknown unless the table lists it in that form. So are a length mark, a hyphen and parentheses. How an accent is encoded doesn't matter.
- Misleading sequences are looked for within each syllable, before it's put in capitals. A hyphen breaks one up.
- A spelling is never used outside its position. If only that would avoid a misleading sequence, the sequence stays, and the result names it.
- If every way to spell a syllable misleads, one with the fewest occurrences is used. Among equals, earlier sounds keep their earlier spellings. A word is never divided differently to avoid a sequence.
- In the English scheme, h, w, ʍ and j begin with an apostrophe anywhere after the vowel of their syllable, even after another consonant. So /rɪˈɒhə/ is rih-O'H-uh.
- In the English scheme, a syllable that would be of, both, son, ton or won is off, botth, sonn, tonn or wonn. No other syllable doubles f, th or n, not even a plural, so /ˈtɒnz/ is TONZ.
- A respelling's key is in order of first use. Two sounds with the same spelling get a line each, and a combined key has them in order of their symbols. It sorts by code point, so é comes after z.
- In a scheme, only a whole line can be a comment. Later in a line, `#` is a symbol or a word like any other.
