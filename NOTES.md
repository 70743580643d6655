# Notes

## What must always hold
1. Every character of my password is scored exactly once.
2. My score is that of the most predictable way to piece my password together.
3. A banned password stays banned, whatever its case, whichever listed look-alikes it uses, and with or without its Arabic or Hebrew vowels, or any other mark that's ignored.
4. No explanation quotes my password or a piece taken from it, or shows which of its characters broke a rule.
5. My password is accepted exactly when it meets every rule of every policy, and a refusal lists exactly those that it missed. It's excused from a policy's six minimums exactly when it reaches that policy's `passphrase_length`, and is never excused from anything else.
6. Policies are said to contradict each other only when no password could satisfy them. A clash of their character rules is listed exactly when nothing could meet those rules, and each policy that it names is needed for the clash.
7. One report never tells me both to lengthen and to shorten my password, and no tip names a length that's over some policy's `max_length`.
8. A date, sequence or keyboard run costs no more for wide characters, added accents, another script's digits or invisible characters inside it. There are two limits. A run through keys that type ignored characters, such as an Arabic layout's vowels, is found only as typed. And a run through keys that type marks may be missed where Unicode puts those marks in another order.
9. A listed word with a control character, or a detail that isn't UTF-8, never leads to an answer.

## Other rules
README.md gives the main ones, and explains *joined*, *folded* and *ignored*.

### Folding and bans
- The tatweel is ignored, and so are the nonspacing and enclosing marks in these ranges: 0300–036F, 0483–0489, 0590–06FF (Hebrew's and Arabic's, with hamza and madda), 0870–08FF, 1AB0–1AFF, 1DC0–1DFF, 20D0–20FF, 2DE0–2DFF, A66F–A69F, FB1E, FE20–FE2F and 10EC0–10EFF. An accent that stands alone, such as ´, folds to a space.
- Words, details and repeats are matched once folded. A disguised word costs no more than a plain one, unless the disguise changes the order of its marks.
- A look-alike is one character, and is folded, so a look-alike of ٤ is one of 4. One that becomes several in another case or form, as ß, が and U+FB2A do, is an error in the policy. So is one that's ignored, is a mark of any script or folds to one, though an accent may be written after a letter that it joins.
- A ban needn't stop at a character's edge, so an `anywhere` ban on 사과 also bans 사관학교, and one on たか bans たが.
- A ban refuses a password but doesn't change its band. The user's details only lower the score.

### Patterns
- A word that's on several lists costs the least that any of them says.
- A detail is matched whole, without its separators, and by each run of three or more letters, digits or both. One that can be read as a date, even a postcode such as 90210, is matched in every way of writing that date.
- If a detail has three or more characters before its first @, those are also a detail of their own. They're counted once folded, as a part's are, and a wide ＠ is an @.
- A date is a real day from 1900 to 2099, written day-month-year, month-day-year or year-month-day, with a year of two or four digits. It has no separators, or twice the same one of `- / . _` and space. Month names are only found if a list has them.
- A repeat has three or more characters, or two if it follows at once, as in "abab". It needn't have as many as its original. But a ligature of over three letters is only repeated by another, and not by its letters.
- A sequence goes by Unicode's order, so "ρστ" and "еёж" aren't sequences. Turkish ı and İ count as i, there and on a keyboard.
- Each code point in a keyboard's row is a key, since some layouts have keys for marks. So ö has to be written there as one. A digit's key stands for that digit in every script. Keys touch if they share an edge or a corner, and a key touches itself.
- Dates, years, sequences and keyboard runs are found as typed, in any case, and also once folded. A character that folds to several stays as typed for this, and look-alikes play no part.
- One that's found once folded begins and ends with characters that aren't ignored. Ignored ones between them belong to the piece, add nothing to its cost, and don't count toward a run's three. So an accent after its last character is scored apart, unless the two join.
- In a run, each letter may keep some of its accents and lose the rest, so that one through the ö key is still found in disguise. A letter is read one way in each run, and a plain o is never on the ö key.

### Explanations
- A pattern is only advised against if the score uses it.
- A coincidence with fixed wording isn't quoting. Someone whose password is "least" still sees that word in "It needs at least 12 characters".
- Since no tip leads past a policy's `max_length`, "Make it longer" can be missing even beside "It needs at least 12 characters", and a refusal can have no tip at all.
- The tip about a passphrase gives `passphrase_length` even where a `min_length` is higher.

### Character rules and conflicts
- A lone accent such as ´ counts as a symbol, and forbidding < doesn't forbid ＜.
- `allowed` and `forbidden` are each joined as a whole text, so a mark that's meant on its own has to come first, or after a character that it doesn't join.
- A character that joining would change is no way out of a clash, so the Kelvin sign, which becomes K, is no way around a forbidden K. Where U+16D67 is the only letter allowed, there has to be room for something between its copies. Where it, U+113C2 or U+1611E is the only character allowed, no password is longer than one character.
- A policy can contradict itself. It still loads, and every report lists the conflict.

### Errors
- A listed word that has only ignored characters is an error, as an empty one is.
- A `passphrase_length` of null is an error, though an `allowed` of null is the same as none.
- A check needs at least one policy, and no two may share a name. A name can't be blank, or have a line break, a control character or a mark that changes the direction of text.
- The command refuses standard input that's empty, has a second line or isn't UTF-8. A blank line is an empty password.
