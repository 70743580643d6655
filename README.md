# passcheck

A library, with a small command, that judges a password against several organizations' policies. It finds listed words, dates, repeats, sequences, keyboard runs and the user's own details, and scores the most predictable way to piece the password together. It returns a strength band, the unmet rules and advice, without repeating the password, and flags policies that contradict each other.

## The command
`stet build` writes it to tmp/main. It reads the password as one line of standard input, and doesn't hide it if you type it there.

    $ echo 'P@ssw0rd' | tmp/main check policies/shop.json
    shop: refused (weak)
      - It is banned, or has a banned part.
      - It is too easy to guess: it has to rate as fair.
      Tip: Start over, since changing case or swapping in look-alikes won't help.
      Tip: Avoid common words, even with look-alike characters.
      Tip: Make it longer.

    $ echo 'plum tractor, 9 owls' | tmp/main check policies/shop.json policies/bank.json
    shop: accepted (strong)
    bank: accepted (strong)

    $ tmp/main conflicts policies/bank.json policies/legacy.json
    bank needs at least 12 characters, but legacy allows at most 10 characters.

    $ echo 'Marta#1987qwerty' | tmp/main score policies/shop.json --detail 'Marta Nowak'
    1-5 detail 2
    6-6 character 3
    7-10 date 6
    11-16 keyboard_run 10
    total 21

`check` and `score` take `--detail` once for each of the user's details. `score` is for tuning costs. It shows the password's shape, so don't log it.

The exit code is 0 for yes, 1 for a refusal, a conflict or a password that's too long to score, and 2 for an error.

## The library
It's all of src/ but main.stet, and does no input or output. Make a Checker once, and use it for many passwords.

```stet
import ./checker { Checker }
import ./config

fn refusal(policy_json: Str, password: Str) -> Text? {
  checker = Checker.new([config.parse(policy_json)])
  report = checker.check(password, ["Marta Nowak", "1983-05-17"])
  if report.is_accepted() { none } else { report.explain() }
}
```
For your own wording, `report.verdicts` has each policy's `band`, `unmet` and `advice` as cases. `report.band()` is the weakest band, and `report.conflicts` lists the contradictions.

## A policy
policies/bank.json uses every field. Its word lists are only samples: a word is predictable only if a list has it, so supply long ones. An unknown field is an error.

| Field | Meaning | Default |
|-|-|-|
| `name` | What reports call it | required |
| `min_length`, `max_length` | Inclusive limits, in characters | required |
| `min_band` | The weakest band accepted: `weak`, `fair`, `good` or `strong` | `fair` |
| `bands` | The scores at which `fair`, `good` and `strong` begin | 24, 36, 48 |
| `banned` | Lists of `words`. A list's `scope` is `whole` to ban a word as the whole password, or `anywhere` to ban it inside one too. Its `cost` replaces `costs.word` | none |
| `look_alikes` | Groups of characters that stand in for one another, such as `"a@4"` | none |
| `keyboard` | Rows of `keys`, each with its `shifted` characters and an `indent` in quarters of a key | US QWERTY |
| `costs` | The bits that each piece adds to the score | see below |

| Cost | Piece | Default |
|-|-|-|
| `character` | One character that's in no pattern | 3 |
| `word` | A word from any list | 10 |
| `detail` | One of the user's details, or a part of one | 2 |
| `date`, `year` | A date in digits, or a year alone | 12, 6 |
| `repeat` | A copy of an earlier stretch, of any length | 3 |
| `sequence` | Three or more letters or digits in order, up or down | 6 |
| `keyboard_run`, `keyboard_key` | Three or more keys that touch: the first cost once, and the second for each key | 4, 1 |

Scoring takes quadratic time at worst: about half a second for 10,000 characters. A password that's over `max_length` is refused without a score, so that limit bounds the work. A million words take about a second and 180 MB to load.

## What's proved, and what's only tested
Proved, for every call that returns:
- The pieces cover every character exactly once, and the score is the sum of their costs.
- No other way to combine the patterns that were found scores less. Finding and pricing them is only tested, by examples and against a plain model.
- Every listed word is banned, and one from an `anywhere` list is banned inside any password. Once case is folded away, swapping characters for listed look-alikes never changes whether a password is banned. The folding is only tested, though on the cases of every character in Unicode. That nothing else gets banned is only tested too.
- A password is accepted exactly when, under every policy, its length is within the limits, it isn't banned and its score reaches the required band. A verdict lists exactly the rules that it missed.
- Policies that all accept some password are never said to contradict each other. That every contradiction is flagged is only tested.

That no explanation quotes the password follows from the types, and is tested: an explanation is written from a verdict, which holds only the policy's name, its limits and fixed cases. The advice, the reading of policies and the command are only tested.
