# Respells broad IPA for English, British or American. Copy it to start a scheme of your own.

# An apostrophe keeps h, w and y from being read as part of the vowel before them.
# kind    symbols   | spellings, best first     | example for the key
consonant b         | b                         | b in bed
consonant tʃ t͡ʃ ʧ   | tch:after_short_vowel ch  | ch in church
consonant d         | d                         | d in dog
consonant ð         | dh                        | th in this
consonant f         | f ff:syllable_end         | f in fan
consonant ɡ g       | g gh:onset                | g in go
consonant h         | h:onset 'h:coda           | h in hat
consonant dʒ d͡ʒ ʤ   | j                         | j in jam
consonant k         | k                         | k in key
consonant x         | kh                        | ch in Scottish loch
consonant l ɫ       | l                         | l in leg
consonant m         | m                         | m in map
consonant n         | n nn:syllable_end         | n in net
consonant ŋ         | ng                        | ng in sing
consonant p         | p                         | p in pen
consonant r ɹ       | rr:after_short_vowel r    | r in red
consonant s         | s ss:coda                 | s in sun
consonant ʃ         | sh                        | sh in ship
consonant t         | t                         | t in top
consonant θ         | th tth:syllable_end       | th in thin
consonant v         | v                         | v in van
consonant w         | w:onset 'w:coda           | w in wet
consonant ʍ         | wh:onset 'wh:coda         | wh in which
consonant j         | y:onset 'y:coda           | y in yes
consonant z         | z                         | z in zoo
consonant ʒ         | zh                        | s in measure

short_vowel æ a     | a                         | a in cat
short_vowel ɛ e     | e:closed eh               | e in bed
short_vowel ɪ       | i:closed ih               | i in sit
short_vowel ɒ       | o                         | o in hot
short_vowel ʌ       | u:closed uh               | u in cup
short_vowel ʊ       | uu                        | oo in foot

vowel ə             | uh                        | a in about
vowel ɑː ɑ          | ah                        | a in father
vowel ɔː ɔ          | aw                        | aw in law
vowel iː i          | ee                        | ee in see
vowel uː u          | oo ooh                    | oo in moon
vowel eɪ            | ay                        | ay in day
vowel aɪ ʌɪ         | eye:syllable_start y:open igh | i in time
vowel ɔɪ            | oy                        | oy in boy
vowel oʊ əʊ         | oh                        | o in go
vowel aʊ            | ow ou                     | ow in cow

# Vowels with r.
vowel ər əɹ ɚ                     | er          | er in letter
vowel ɜː ɜːr ɜːɹ ɜr ɜɹ ɝ ɝː əː    | ur          | ur in fur
vowel ɑːr ɑːɹ ɑr ɑɹ               | ar ahr      | ar in far
vowel ɔːr ɔːɹ ɔr ɔɹ               | or awr      | or in fork
vowel ɛː ɛə eə ɛər ɛəɹ eər eəɹ    | air         | air in hair
vowel ɪər ɪəɹ                     | eer         | eer in deer
vowel ʊər ʊəɹ                     | oor oohr    | our in tour

# A bare ɪə or ʊə isn't a symbol, or it would be one vowel in /ˈɪndɪə/ and /ˈreɪdɪəʊ/ too.
vowel_pair ɪ ə | ɪər
vowel_pair ʊ ə | ʊər

# Nor are American ɪr, ɛr and ʊr, or they would be one vowel in /ˈmɪrər/ and /ˈmɛri/ too.
coda_pair ɪ r | ɪər
coda_pair ɛ r | ɛər
coda_pair ʊ r | ʊər

syllabic_consonant l̩ ɫ̩ | uhl | le in bottle
syllabic_consonant m̩   | uhm | m in rhythm
syllabic_consonant n̩   | uhn | on in button

# Many dictionaries leave the mark off these, as in /ˈteɪbl/, but /ˈbɒznjə/ and /ˈfɪlm/ have none.
syllabic_form l | l̩
syllabic_form m | m̩
syllabic_form n | n̩
never_syllabic_before w j
never_syllabic_after l r w j

# What an entry may have in place of the symbols and marks above.
stand_in ᵊ | (ə)
stand_in ʳ | (r)
stand_in ' | ˈ
stand_in : | ː
stand_in t̬ | t

clusters pl bl kl ɡl fl sl pr br tr dr kr ɡr fr θr ʃr tw dw kw ɡw sw θw hw
clusters pj bj tj dj kj ɡj mj nj fj vj hj
clusters sp st sk sm sn sf spl spr str skr skw spj stj skj
coda_only ŋ

# A g that would be read as in gem.
misleading ge gi gy
# An s that would be read as z.
misleading as:end es:end is:end os:end us:end ys:end ws:end hs:end ls:end ms:end ns:end rs:end
# A vowel that would be read as in kind, put, book, blood, door, snow, most, war or word. A plural
# misleads as much as its singular does.
misleading ind ild pint:start yy
misleading put:start pul:whole pulz:whole bul:whole bulz:whole ful:whole fulz:whole
misleading push:whole bush:whole puss:whole
misleading ook foot:start soot:whole soots:start good:start hood:start stood:start wood:start
misleading wool:start blood:start flood:start door:start floor:start
misleading bow:whole bowz:whole bowl:start low:end lowz:end mow:whole mowz:whole row:end rowz:end
misleading show:whole showz:whole snow:whole snowz:whole sow:whole sowz:whole tow:end towz:end
misleading own:start blown:start flown:start grown:start mown:start shown:start sown:start
misleading thrown:start host:start most:start post:start
misleading war wor
# A word whose o isn't that of hot, or whose f is a v. Only a syllable's last sound may be doubled
# for these, or /ˈwɪnd/ would be WINND.
misleading of:whole both:whole son:whole ton:whole won:whole
