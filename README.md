# passcheck

passcheck decides whether a proposed password is acceptable, and explains a refusal without repeating the password. It's for an account team that needs one password check for several products, each with its own rules. It's a Stet library, with a small command for trying out policies.

Each product writes a *policy*, which gives its lengths, its banned words and the characters that it needs or allows. passcheck looks for the predictable pieces of a password: listed words, dates, repeats, sequences, keyboard runs and the user's own details. The *score* is the cost of the most predictable way to piece the password together, and it puts the password in a *band* from weak to strong. For each policy, you get the band, the rules that were missed and some tips. You're also told if the policies contradict each other.

## The command
Build the command in this folder, and check a password against a sample policy. The command reads the password as one line of standard input, and doesn't hide it if you type it there.

    $ stet build
    $ echo 'P@ssw0rd' | tmp/main check policies/shop.json
    shop: refused (weak)
      - It is banned, or has a banned part.
      - It is too easy to guess: it has to rate as fair.
      Tip: Start over, since changing case or swapping in look-alikes won't help.
      Tip: Avoid common words, even with look-alike characters.
      Tip: Make it longer.

Give `check` several policies to judge a password by them all, and use `conflicts` to see whether they contradict each other.

    $ echo 'plum tractor, 9 owls' | tmp/main check policies/shop.json policies/bank.json
    shop: accepted (strong)
    bank: accepted (strong)

    $ tmp/main conflicts policies/bank.json policies/legacy.json
    bank needs at least 12 characters, but legacy allows at most 10 characters.

    $ echo 'plum <tractor> and owls' | tmp/main check policies/office.json
    office: refused (strong)
      - It needs at least 1 digit.
      - It needs at least 3 of these: lowercase, uppercase, digits, symbols.
      - It has a character that isn't allowed.

`score` shows the position, kind and cost of each piece, which helps in tuning a policy's costs. That gives away the password's shape, so don't log it.

    $ echo 'Marta#1987qwerty' | tmp/main score policies/shop.json --detail 'Marta Nowak'
    1-5 detail 2
    6-6 character 3
    7-10 date 6
    11-16 keyboard_run 10
    total 21

`check` and `score` take `--detail` once for each of the user's details, such as a name, an e-mail address or a date of birth. One that isn't UTF-8 is an error.

The exit code is 0 for yes, 1 for a refusal, a conflict or a password that's too long to score, and 2 for an error.

## The library
Add it to a project with `stet add DIR acme/passcheck`, where DIR is this folder and acme is any scope. passcheck.stet lists what it offers, and it does no input or output. Make a Checker once, and use it for many passwords.

```stet
import acme/passcheck { Checker }

fn refusal(policy_json: Str, password: Str) -> Text? {
  checker = Checker.new([passcheck.parse(policy_json)])
  report = checker.check(password, ["Marta Nowak", "1983-05-17"])
  if report.is_accepted() { none } else { report.explain() }
}
```
For your own wording, `report.verdicts` has each policy's `band`, `unmet` and `advice` as cases. A rule's or a tip's `message()` is the stock wording. `report.band()` is the weakest band, and `report.conflicts` lists the contradictions. Each is either `:no_room`, with two policies and the length or score that doesn't fit, or `:characters`, with the names of the policies whose rules for characters clash.

## How a password is read
A password's accents are first *joined* to their letters (Unicode's NFC), so é is one character however it was typed. A character is then one code point, and nothing is trimmed. Lengths and the rules for characters go by these.

To find bans and patterns, each character is also *folded*. That takes away its case, accents and width, and writes any script's digit as 0 to 9. A character that folds to nothing is *ignored* in those searches, as a zero-width space or an Arabic or Hebrew vowel is, though it counts toward the length. NOTES.md lists the marks that are ignored, along with the other fine points.

## A policy
policies/bank.json uses every field but `characters`, which policies/office.json shows. The word lists are only samples: a word is predictable only if a list has it, so supply long ones. An unknown field is an error.

So is a listed word that's empty or has a control character (Unicode's Cc), such as a tab or the carriage return of a Windows line ending, and the error says which word. In Stet, `passcheck.Word.of(text)` is none for such a word, and putting one in a list panics. **A space at either end is part of the word,** so `"correct horse "` doesn't ban `correct horse`. Trim your lists.

| Field | Meaning | Default |
|-|-|-|
| `name` | What reports call it | required |
| `min_length`, `max_length` | Inclusive limits, in characters | required |
| `min_band` | The weakest band accepted: `weak`, `fair`, `good` or `strong` | `fair` |
| `bands` | The scores at which `fair`, `good` and `strong` begin | 24, 36, 48 |
| `banned` | Lists of `words`. A list's `scope` is `whole` (the default) to ban a word as the whole password, or `anywhere` to ban it inside one too. Its `cost` replaces `costs.word` | none |
| `look_alikes` | Groups of characters that stand in for one another, such as `"a@4"` | none |
| `keyboard` | Rows of `keys`, each with its `shifted` characters and an `indent` in quarters of a key | US QWERTY |
| `costs` | The bits that each piece adds to the score | see below |
| `characters` | Which characters a password needs, and which it may have | no rules |

| Cost | Piece | Default |
|-|-|-|
| `character` | One character that's in no pattern | 3 |
| `word` | A word from any list | 10 |
| `detail` | One of the user's details, or a part of one | 2 |
| `date`, `year` | A date in digits, or a year alone | 12, 6 |
| `repeat` | A copy of an earlier stretch, of any length | 3 |
| `sequence` | Three or more letters or digits in order, up or down | 6 |
| `keyboard_run`, `keyboard_key` | Three or more keys that touch: the first cost once, and the second for each key | 4, 1 |

| In `characters` | The password needs |
|-|-|
| `min_lower` | That many lowercase letters (Unicode's Ll) |
| `min_upper` | That many uppercase letters (Lu, Lt) |
| `min_letters` | That many letters, with or without case (any L) |
| `min_digits` | That many decimal digits, of any script (Nd) |
| `min_symbols` | That many punctuation marks or symbols (any P or S) |
| `min_kinds` | That many of the four kinds: lowercase, uppercase, digit, symbol |
| `allowed` | Only characters from this text, which has no ranges and can't be empty |
| `forbidden` | No character from this text, even one that's in `allowed` |
| `ascii_only` | If true, only U+0020 to U+007E |
| `passphrase_length` | None of the six `min_` rules above, if it has that many characters or more |

Each of these is optional. The password and both texts are read with accents joined to their letters. Nothing else is folded, and look-alikes play no part. A character counts each time that it occurs, even if it isn't allowed. Spaces and ignored characters count toward no minimum, but still have to be allowed. A refusal lists the missed rules in the table's order, after the lengths and before the ban, with one line for `allowed`, `forbidden` and `ascii_only` together.

So `{"min_lower": 1, "min_digits": 1, "passphrase_length": 15}` asks for 15 characters, or else a digit and a lowercase letter. A passphrase is counted as for `min_length`, and needs no spaces or words. It's still held to the policy's other rules, and to every other policy's. A password that misses any of the six gets one more tip, last: "Make it at least 15 characters long, and it needs no particular mix." In the library that's `:use_passphrase(15)`. It's only given if that length is within the `max_length` of every policy in the check, its own included.

If no password of one or more characters could meet every policy's `characters` and `max_length` together, they *clash*, and one more conflict is listed, last: "Nothing can meet the character and length rules of a, b and c." To choose the names, each policy is left out in turn, from last to first, if the rest still clash. A passphrase counts as a way to meet them, if every policy allows one that long. Bans, scores and `min_length` play no part in it.

## Limits
- Spaces and invisible characters count toward a length, a passphrase and a score, so padding can get a password accepted.
- Other spellings of a word or a name aren't known, such as ł as l, ø as o, ü as ue, or the word backwards.
- Control characters, the blank U+2800, the Cyrillic mark U+1E08F and the marks of other scripts, such as Devanagari and Thai, aren't ignored. Greek's iota subscript is read as a letter. Any of those can get a word past a ban.
- A date of birth with a time, or one that's written `17. 5. 1983`, isn't read as a date.
- A keyboard run through keys that type marks may be missed, where Unicode puts those marks in another order.
- The rules for characters see the password with its accents joined. So a product that passes it on as typed may pass on a forbidden character: < followed by U+0338 is read as ≮.
- Look-alikes work both ways and chain, which can ban an innocent word. If 1 looks like both i and l, an `anywhere` ban on "fail" also bans "waterfall".
- "No conflicts" doesn't promise that any password is accepted. Bans, or too few allowed characters to reach the band, can still rule them all out.
- Only `max_length` limits the time that scoring takes, so don't set it to a huge number to mean no limit.

## How long it takes
A server should limit the size of a request. These figures are measured, for one policy on one core.

A million words of about ten letters take about a second and 180 MB to load, or 290 MB if they're banned `anywhere`.

Scoring takes quadratic time at worst: about half a second for 10,000 characters, or up to three times that if some aren't ASCII. The user's details add work, up to their total size times the password's, and so do the listed words, counting one of each length. With words of 1,000 lengths, 10,000 characters take about 4 seconds.

A password that's over `max_length` is refused without a score, but it's still searched for bans:

| Words banned `anywhere` | Password | Seconds for a million characters |
|-|-|-|
| One, or 293 of 8 to 300 copies of x | Digits | 0.03 |
| 100,000 of 8 to 64 random letters | Random letters | 0.06 |
| One | Cyrillic letters, or Thai with its marks | 0.15, or 0.5 |
| 293, each 7 to 299 ones and then an x | Ones | 1 |
| The same, among a million others | Ones | 3 |
| 3,000, each 7 to 3,006 ones and then an x | Ones | 15 |

**The last three rows are the worst case.** The password has the beginning of a long word at every position, so each position takes a step for every length that the list's words have. Leaving out long lines that repeat themselves avoids that. A password with a mark that isn't ignored is searched three times, which can take four times as long, and a character that folds to several counts as that many. It's held to `characters` too, which can add up to half a second for a million characters.

## What's proved
`stet prove` proves these rules for every call that returns. They rely on some jobs that are only tested, which the next section lists.

**Acceptance.** A password is accepted exactly when, under every policy, its length is within the limits, it meets the rules for characters, it isn't banned and its score reaches the required band. A verdict lists exactly the rules that it missed. A report's band is the weakest that any policy gave.

**Passphrases.** A password that reaches a policy's `passphrase_length` is never refused for that policy's six minimums, and is excused from nothing else. A shorter one is held to all six.

**Bans.** Every listed word is banned, and one from an `anywhere` list is banned inside any password. Words are compared once they're folded and their look-alikes are merged. Nothing else is banned, apart from the same words with a letter's marks in another order. Two characters are only merged if a chain of the policy's groups links them.

**Disguises.** Swapping characters for the policy's look-alikes, or for characters that fold the same, never changes whether a password is banned. Nor does adding or removing ignored characters.

**Score.** The pieces cover every character exactly once, and the score is the sum of their costs. No other way to piece the password together from its patterns costs less. A pattern is only used if it costs less than its characters would.

**Patterns.** Every word, detail, date, year, repeat, sequence and keyboard run is found, at the policy's cost for it, and nothing else is. That includes a repeat that's spelled another way, as MASSE repeats maße, and a date or a run with ignored characters inside it.

**Explanations.** Every line of an explanation comes from a fixed stock that depends only on the policies, so none can quote the password or a detail. No policy's outcome, missed rule or conflict is left out. A verdict's rules and tips come in a fixed order, with none twice. The `check` command adds nothing to the explanation.

**Advice.** Each tip is given exactly when it applies, except that a strong password that's accepted gets none. "Make it longer" is only given if every policy would allow a longer password. The tip about a passphrase is only given if the length that it names is within every policy's `max_length`. Neither is ever given beside "Make it shorter".

**Conflicts.** A report's conflicts are the same for every password. Two policies are flagged, with their own names and numbers, exactly when one's longest password is shorter than the other's `min_length`, or would score too little for the other even with no pattern in it. Policies that all accept some password are never said to conflict or clash.

**Clashes.** A clash is listed, once and last, exactly when no password meets every policy's `characters` and `max_length`. The policies that it names clash by themselves, and wouldn't without any one of them. This proof uses a stand-in for a password with its accents joined. That's any text that isn't empty, has no character that joining would change on its own, and never has two copies in a row of U+16D67, U+113C2 or U+1611E, which would join each other.

## What's only tested
`stet test --scripts` runs the tests. They're the only check on these:
- No call panics. Indexes and sums are checked at run time.
- Policies are read correctly, including which words can be listed, and so are the command's password and details.
- Each message has the right wording, and the command has the right output, errors and exit codes.
- A check doesn't take too long.
- Accents are joined correctly, which decides how many characters a password has.
- Each character folds to the right thing, and the same in every case. Each is also in the right classes, such as letters and digits. The cases and the classes are tested on all of Unicode.
- Putting a letter's marks in another order doesn't undo a ban, if Unicode counts it as the same text.
- A disguised character is read correctly in a date or a run, so that the disguise adds nothing to its cost.
- A detail stands for the right spellings and dates, and the right letter or digit comes next in a sequence.
- A tie between two patterns goes to the right one.
- Where a clash could be blamed on different policies, the right ones are named, in the right order.
- A real password can meet the rules for characters exactly when the proof's stand-in can. That's tested against all of Unicode. A check that lists a clash also tests that its own password's characters are joined, and panics if they aren't.

Tests also compare bans, pieces and scores with a plain model, under drawn words, look-alikes, keyboards and costs (src/drawn_model.tests). Another model, which tries every short password, checks the rules for characters, passphrases and clashes (src/character_model.tests).
