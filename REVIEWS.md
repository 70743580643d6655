# Reviews

## 2027-01-07, at 4e429fb
I tried the built command, and the library from another project:
- About 40 odd or broken policies, odd standard input, and details in many forms.
- 6,000 disguised words, dates and runs on nine keyboards, 4,000 words with their marks reordered, and 2,000 dates of birth written two ways. None lost its ban or cost more.
- 3,000 drawn checks of character rules, passphrases and clashes against a model of my own, and 5,000 passwords of characters that join. All agreed, and nothing panicked.
- Ten million characters, two million marks on one letter, the slowest passwords of 10,000 characters, a million words and 300 policies. The slowest took 6 seconds.

### Bugs, worst first
Both need unusual input, and both accept a password that should be refused.

1. **A detail that isn't UTF-8 is misread without warning.** Here the name is in Latin-1, as an older database or terminal would give it:

       echo JurgenMuller7 | tmp/main check policies/bank.json -d "$(printf 'J\374rgen M\374ller')"

   It should be an error, with exit code 2, as a password or a policy that isn't UTF-8 is. Failing that, it should be refused: with `-d 'Jürgen Müller'` it's `refused (weak)`, with "Leave out your own details." The program prints `bank: accepted (good)` and exits with 0.

2. **Some accents undo a ban, and hide a date or a run.** Bank bans "vault" anywhere. Here its a has the Latin tone accent U+1DC4, a macron and an acute in one:

       printf 'plum va\341\267\204ult 9 owls\n' | tmp/main check policies/bank.json

   It should be refused as banned, as it is with U+0304 and U+0301. NOTES.md says that words are matched without regard to Latin, Greek or Cyrillic accents. The program prints `bank: accepted (strong)`. So it does with U+1DC7, U+1AB0, U+FE20 and the Cyrillic titlo, U+0483. Against rule 8, U+1DC4 after the 5 in `17-05-1983` raises its score from 12 to 27, so shop accepts it. After the e in `qwertyui`, it raises 12 to 19.

### For the owner to decide
Each of these is documented or could be meant, and could hurt a user. Hub is the policy in TICKET.md.
- **A tip can be impossible to follow.** Against hub and legacy, which allows 10 characters, `plum owls` is told "Make it at least 15 characters long". So it is against hub alone with a `max_length` of 12. This is the open question in NOTES.md. With a `min_length` of 16, the tip still says 15.
- **Padding makes a passphrase.** Hub accepts `plumowls` followed by seven spaces, or by seven zero-width spaces. Invisible characters add to a score too: shop accepts `plum` with a zero-width space after each letter.
- **Letters with a stroke, such as ł and ø, aren't plain letters.** Given the detail "Michał Wałęsa", bank accepts `Michal Walesa` as good. A ban on "hasło" misses `haslo`, unless the policy lists `"lł"` as look-alikes.
- **Greek's iota subscript counts as a letter,** as it does in capitals. So a ban on τραγωδία misses τραγῳδία.
- **Control characters and the blank U+2800 aren't ignored.** Bank accepts `plum vault 9 owls` with either inside "vault". Shop accepts `password` in UTF-16 with no byte order mark, where a NUL follows each letter.
- **"No conflicts." doesn't mean that a password exists.** It's printed for office, which needs a digit, beside a policy that bans each digit anywhere. It's also printed for a policy that allows only `0` and needs fair.
- **A date of birth is only known in a password's own formats.** Shop refuses `17051983 owl` given the detail `1983-05-17`, but accepts it given `1983-05-17T00:00:00Z` or `17. 5. 1983`.
- **A ban can catch an innocent word.** With the look-alikes `i1` and `l1`, an `anywhere` ban on "fail" refuses `plum waterfall owls`, and one on 사과 refuses 사관학교. The user can't be told which part is at fault.
