# Notes

## Open questions
- **Does a coincidence count as quoting?** An explanation is made of fixed sentences and the policy's own name and limits. Someone whose password is "least" will still see that word in "Use at least 12 characters". We take that not to be quoting, since hiding the word would give the password away.
- **Is a banned word banned inside a longer password?** The spec can be read either way, so each list says. By default only the whole password is banned, and the word is discounted elsewhere.
- **Do substitutions work both ways, and chain?** We take it that they do, or a banned password could be unbanned by a second substitution. So if 1 looks like both i and l, a ban on "fail" also bans "fall".

## What must always hold
1. Every character of my password is scored exactly once.
2. My score is that of the most predictable way to piece my password together.
3. A banned password stays banned, whatever its case and whichever listed look-alikes it uses.
4. No explanation quotes my password, or a piece taken from it.
5. A password is accepted exactly when it meets every rule of every policy, and a refusal says which rules it missed.
6. Policies are said to contradict each other only when no password could satisfy them.
