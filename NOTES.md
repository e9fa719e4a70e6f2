# Notes

## Open questions
- **Does the table "offer" a spelling outside the position that it's listed for?** We say no. If only such a spelling would avoid a misleading sequence, the sequence stays, and the result names it.
- **Are the allowed clusters those that begin a syllable, or also those that end one?** We take them to be those that begin one. They only decide where to divide, so a word may begin or end with any consonants, as names often do.
- **Does a stressed short vowel keep its consonant when the transcription divides the word otherwise?** We say yes, for secondary stress too: /ˈhæ.pi/ is HAP-ee, and /ˌtæˈtuː/ is tat-OO.
- **Is secondary stress in capitals, or a word of one syllable with no stress mark?** We say no. Only a marked primary stress is.

## What must always hold
1. Every sound that I wrote is in the respelling once, and in order.
2. Each syllable holds exactly one vowel or syllabic consonant.
3. A stressed short vowel keeps the consonant after it, and no division makes a cluster that I didn't allow begin a syllable.
4. Each sound gets one of my spellings for its position, and I never see a misleading sequence that those spellings could have avoided.
5. A symbol that isn't in my table is reported, and never skipped.
6. The stressed syllable is in capitals, and no other is.
7. The key explains every spelling that's used, and no others.
