# Notes

## What must always hold
1. Every character of my password is scored exactly once.
2. My score is that of the most predictable way to piece my password together.
3. A banned password stays banned, whatever its case, whichever listed look-alikes it uses, and with or without its Arabic or Hebrew vowels, or any other mark that's ignored.
4. No explanation quotes my password or a piece taken from it, or shows which of its characters broke a rule.
5. My password is accepted exactly when it meets every rule of every policy, and a refusal lists exactly those that it missed. It's excused from a policy's six minimums exactly when it reaches that policy's `passphrase_length`, and is never excused from anything else.
6. Policies are said to contradict each other only when no password could satisfy them. A clash of their character rules is listed exactly when nothing could meet those rules, and each policy that it names is needed for the clash.
7. One report never tells me both to lengthen and to shorten my password, and no tip names a length that's over some policy's `max_length`.
8. A date, sequence or keyboard run costs no more for wide characters, added accents, another script's digits or invisible characters inside it. There are two limits. A run through keys that type ignored characters, such as an Arabic layout's vowels, is found only as typed. And a run through keys that type marks may be missed where Unicode puts those marks in another order.
9. A listed word with a control character, or a detail that isn't UTF-8, never leads to an answer.

## Other rules
- A character is a Unicode code point, after accents are joined to their letters (NFC). Spaces count, and nothing is trimmed.
- Words, details and repeats are matched without regard to case, Latin, Greek or Cyrillic accents, width or invisible characters. A disguised word costs no more than a plain one, unless the disguise changes the order of its marks. An accent that stands alone, such as ´, counts as a space.
- The tatweel, and the nonspacing and enclosing marks in these ranges, are ignored wherever the accents from U+0300 to U+036F are: 0483–0489, 0590–06FF (Hebrew's and Arabic's, with hamza and madda), 0870–08FF, 1AB0–1AFF, 1DC0–1DFF, 20D0–20FF, 2DE0–2DFF, A66F–A69F, FB1E, FE20–FE2F and 10EC0–10EFF. They still count toward a password's length.
- Every script's decimal digits count as 0 to 9 wherever width is ignored, and on a keyboard's keys. So a look-alike of ٤ is one of 4.
- Other scripts' marks are part of a word. It's banned with each letter's marks in any order that Unicode counts as the same text.
- Dates, years, sequences and keyboard runs are found as typed, in any case, and also once folded. A character that folds to several stays as typed for this, and look-alikes play no part.
- One that's found once folded begins and ends with characters that aren't ignored. Ignored ones between them belong to the piece, add nothing to its cost, and don't count toward a run's three. So an accent after its last character is scored apart, unless the two join.
- In a run, each letter may keep some of its accents and lose the rest, so that one through the ö key is still found in disguise. A letter is read one way in each run, and a plain o is never on the ö key.
- A look-alike is one character. One that becomes several in another case or form, as ß, が and U+FB2A do, is an error in the policy. So is one that's ignored, is a mark of any script or folds to one, though an accent may be written after a letter that it joins. A word that's empty, or has only ignored characters, is an error too.
- Look-alikes work both ways, and chain. So if 1 looks like both i and l, a ban on "fail" also bans "fall".
- Each list gives its scope. By default only the whole password is banned, and the word is discounted elsewhere.
- A ban needn't stop at a character's edge, so an `anywhere` ban on 사과 also bans 사관학교, and one on たか bans たが.
- A word that's on several lists costs the least that any of them says.
- A ban refuses a password but doesn't change its band. The user's details only lower the score.
- A detail is matched whole, without its separators, and by each run of three or more letters, digits or both. One that can be read as a date, even a postcode such as 90210, is matched in every way of writing that date.
- If a detail has three or more characters before its first @, those are also a detail of their own. They're counted once folded, as a part's are, and a wide ＠ is an @.
- A date is a real day from 1900 to 2099, written day-month-year, month-day-year or year-month-day, with a year of two or four digits. It has no separators, or twice the same one of `- / . _` and space. Month names are only found if a list has them.
- A repeat has three or more characters, or two if it follows at once, as in "abab". It needn't have as many as its original, so "MASSE" repeats "maße". But a ligature of over three letters is only repeated by another, and not by its letters.
- Each code point in a keyboard's row is a key, since some layouts have keys for marks. So ö has to be written there as one.
- Keys touch if they share an edge or a corner, and a key touches itself. Turkish ı and İ count as i, on a keyboard and in a sequence.
- Sequences such as "abcd" are discounted too, though the spec doesn't list them. The order is Unicode's, so "ρστ" and "еёж" aren't sequences.
- A pattern is used, and advised against, only where it lowers the score. A strong password that's accepted gets no advice.
- A coincidence with fixed wording isn't quoting. Someone whose password is "least" still sees that word in "It needs at least 12 characters".
- "Make it longer" is only given if the password is shorter than the longest that each policy in the check allows. So it can be missing even beside "It needs at least 12 characters".
- The tip about a passphrase gives `passphrase_length` even where a `min_length` is higher. Where it's left out because some policy's `max_length` is lower, a refusal can have no tip at all.
- Policies contradict each other if one's least length, or the score that it needs, doesn't fit in another's longest password. A policy can contradict itself. It still loads, and every report lists the conflict.
- Character rules fold nothing. So a lone accent such as ´ counts as a symbol, and forbidding < forbids neither ＜ nor ≮, even where that's typed as < and a mark.
- `allowed` and `forbidden` are each joined as a whole text, so a mark that's meant on its own has to come first, or after a character that it doesn't join.
- Character rules clash if no password meets them once its accents are joined. So the Kelvin sign, which becomes K, is no way around a forbidden K. And two of the Kirat Rai letter U+16D67 in a row become another letter, so where it's the only letter allowed, there has to be room for something between them.
- A passphrase is a way out of a clash, if every policy allows one that long. The marks U+113C2 and U+1611E join their own copies too, so where one of them or U+16D67 is the only character allowed, no password is longer than one character.
- A `passphrase_length` of null is an error, though an `allowed` of null is the same as none.
- A check needs at least one policy, and no two may share a name. A name can't be blank, or have a line break, a control character or a mark that changes the direction of text.
- The command refuses standard input that's empty, has a second line or isn't UTF-8. A blank line is an empty password.
