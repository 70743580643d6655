# Reviews

## 2027-01-07, at 4e429fb
I tried the built command, and the library from another project:
- About 40 odd or broken policies, odd standard input, and details in many forms.
- 6,000 disguised words, dates and runs on nine keyboards, 4,000 words with their marks reordered, and 2,000 dates of birth written two ways. None lost its ban or cost more.
- 3,000 drawn checks of character rules, passphrases and clashes against a model of my own, and 5,000 passwords of characters that join. All agreed, and nothing panicked.
- Ten million characters, two million marks on one letter, the slowest passwords of 10,000 characters, a million words and 300 policies. The slowest took 6 seconds.

### Bugs, worst first
Both need unusual input, and both accept a password that should be refused.

1. **A detail that isn't UTF-8 is misread without warning.** Here the name is in Latin-1, as an older database or terminal would give it:

       echo JurgenMuller7 | tmp/main check policies/bank.json -d "$(printf 'J\374rgen M\374ller')"

   It should be an error, with exit code 2, as a password or a policy that isn't UTF-8 is. Failing that, it should be refused: with `-d 'Jürgen Müller'` it's `refused (weak)`, with "Leave out your own details." The program prints `bank: accepted (good)` and exits with 0.

2. **Some accents undo a ban, and hide a date or a run.** Bank bans "vault" anywhere. Here its a has the Latin tone accent U+1DC4, a macron and an acute in one:

       printf 'plum va\341\267\204ult 9 owls\n' | tmp/main check policies/bank.json

   It should be refused as banned, as it is with U+0304 and U+0301. NOTES.md says that words are matched without regard to Latin, Greek or Cyrillic accents. The program prints `bank: accepted (strong)`. So it does with U+1DC7, U+1AB0, U+FE20 and the Cyrillic titlo, U+0483. Against rule 8, U+1DC4 after the 5 in `17-05-1983` raises its score from 12 to 27, so shop accepts it. After the e in `qwertyui`, it raises 12 to 19.

### For the owner to decide
Each of these is documented or could be meant, and could hurt a user. Hub is the policy in TICKET.md.
- **A tip can be impossible to follow.** Against hub and legacy, which allows 10 characters, `plum owls` is told "Make it at least 15 characters long". So it is against hub alone with a `max_length` of 12. This is the open question in NOTES.md. With a `min_length` of 16, the tip still says 15.
- **Padding makes a passphrase.** Hub accepts `plumowls` followed by seven spaces, or by seven zero-width spaces. Invisible characters add to a score too: shop accepts `plum` with a zero-width space after each letter.
- **Letters with a stroke, such as ł and ø, aren't plain letters.** Given the detail "Michał Wałęsa", bank accepts `Michal Walesa` as good. A ban on "hasło" misses `haslo`, unless the policy lists `"lł"` as look-alikes.
- **Greek's iota subscript counts as a letter,** as it does in capitals. So a ban on τραγωδία misses τραγῳδία.
- **Control characters and the blank U+2800 aren't ignored.** Bank accepts `plum vault 9 owls` with either inside "vault". Shop accepts `password` in UTF-16 with no byte order mark, where a NUL follows each letter.
- **"No conflicts." doesn't mean that a password exists.** It's printed for office, which needs a digit, beside a policy that bans each digit anywhere. It's also printed for a policy that allows only `0` and needs fair.
- **A date of birth is only known in a password's own formats.** Shop refuses `17051983 owl` given the detail `1983-05-17`, but accepts it given `1983-05-17T00:00:00Z` or `17. 5. 1983`.
- **A ban can catch an innocent word.** With the look-alikes `i1` and `l1`, an `anywhere` ban on "fail" refuses `plum waterfall owls`, and one on 사과 refuses 사관학교. The user can't be told which part is at fault.

## 2027-01-07, at a0aee3b
This review looked where the one above didn't. Its two bugs are still there. I tried:
- Details that look like options, policies from a pipe or from standard input, closed and full streams, a policy cut short at every byte, nulls and wrong types in a policy, and odd names. None gave a wrong answer.
- Writing a Config as JSON and parsing it again, from another project. It came back the same.
- About 80 real-life passwords, names, phone numbers and dates in several scripts, and French, Thai and Arabic keyboards.
- 2,000 disguised repeats and 2,000 disguised details. None cost more.
- 1,500 checks with many tied costs, changing one thing at a time. Reordering or doubling lists, look-alikes and details changed nothing, and adding one never raised a score. Putting the password in NFD changed two answers, both under a banned "word" that begins with a mark, which I don't count.
- Times, as the word lists, the look-alikes, the details and the password's script vary.

### Bugs, worst first
1. **An `anywhere` list with words of many lengths makes a long password take minutes.** README.md says that one over `max_length` is searched for bans "at about ten million characters a second", and a server would set its request limit by that. A list made from leaked passwords has lines of many lengths. This one has 293 words, of 8 to 300 characters, and the password has 1.1 million:

       python3 -c 'import json; print(json.dumps({"name": "p", "min_length": 8, "max_length": 64, "banned": [{"scope": "anywhere", "words": ["x" * n for n in range(8, 301)]}]}))' > tmp/p.json
       seq -s '' 200000 | tmp/main check tmp/p.json

   It should take about 0.1 seconds, as it does with the first word alone, or with the scope `whole`. It takes 33 seconds, though the answer is right. With 100,000 random words, ten million characters take 4 seconds if the words have 8 to 20 letters, and 29 seconds if they have 8 to 64. With 8 to 300, I stopped it after 150 seconds.

2. **A keyboard run through two Arabic vowel keys can be missed, even as typed.** This is rare input. The policy has the first four keys of the Arabic home row, and the password is `plum` and then those four keys with Shift, in order (kasra, kasratan, `]` and `[`):

       printf '%s\n' '{"name": "ar", "min_length": 8, "max_length": 64, "keyboard": [{"keys": "\u0634\u0633\u064a\u0628", "shifted": "\u0650\u064d]["}]}' > tmp/ar.json
       printf 'plum\331\220\331\215][\n' | tmp/main check tmp/ar.json

   It should score 20 and be `refused (weak)`, as it is with the same keys in the other direction (`plum[]\331\215\331\220`) or without Shift. Rule 8 of NOTES.md says that a run through an Arabic layout's vowels is found as typed. The program finds no run, scores 24 and prints `ar: accepted (fair)`. On the whole layout, it also misses the four vowels that begin the top row.

### For the owner to decide
These are beside the ones above. Each is documented or could be meant, and could hurt a user.
- **A stray space or carriage return in a listed word undoes its ban, without warning.** With `"correct horse\r"` listed, `correct horse` is accepted as good. A list that's split from a file with Windows line endings would have that on every word.
- **A forbidden character can be in an accepted password.** With `<>` forbidden, `plum <tractor> 9` is accepted if U+0338 follows each bracket. Office is `ascii_only`, and accepts the Kelvin sign. That matters to a product that passes the password on as it was typed.
- **Some Arabic vowels still undo a ban.** An `anywhere` ban on مرحبا misses it with U+08F0 (open fathatan) or U+08E4 (curly fatha) inside. Rule 3 of NOTES.md says that vowels make no difference, but a later rule stops at U+06FF. This is best settled with bug 2 of the review above.
- **The usual other spelling of a name or a word isn't known.** Given "Jürgen Müller", bank accepts `JuergenMueller` as good. Given "Marta Nowak", it accepts `kawoNatraM12`, which is the name backwards. A ban that's written with the Persian ی (U+06CC) misses the word with the Arabic ي (U+064A), which looks the same inside a word, unless they're listed as look-alikes.
- **Keycap emoji aren't digits in a row.** Each counts as three characters, and no sequence is found. So shop accepts 1️⃣2️⃣3️⃣, and bank accepts 1️⃣2️⃣3️⃣4️⃣ as good.
- **The default costs pass some well-known keyboard walks.** Shop accepts `1qaz2wsx3edc` as fair, since its three runs score exactly 24.
- **Scoring has no limit but `max_length`.** A policy that sets it to 4294967295, to mean no limit, takes 21 seconds over a password of 100,000 random letters.
