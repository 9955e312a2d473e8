# Reviews

## 2027-01-08, of 11461aa

Two bugs, both about names that differ only by case. None was found in "Same answer for", or in who may see and do what.

### Bugs

**1. A Turkish name in capitals splits a peer group, and hides unusual access.**
- **Input:** Import six Reps in `Satış` with `Mail`, six Clerks in `Finans` with `Mail;Vault`, and Ali, a Rep in `SATIŞ`, with `Mail;Vault`. Start a review at 20% and 5 peers.
- **Right answer:** One flag, on Ali's Vault, held by 0 of 6 peers. SATIŞ is Satış in capitals, and NOTES.md says that departments, titles and systems are compared without regard to case. The same file with `Sales` and `SALES` gives that flag.
- **What it did:** The review has no flags, and nothing warns of it. Ali is compared with the whole company, where 6 of 12 hold Vault. `Bilişim` and `BİLİŞİM` do the same.

**2. A table's filter takes two spellings of a name for two names, and leaves rows out.**
- **Input:** The ticket's company, where Cy is a "REP" with "vault". On flag 2, Mia ticks all and withdraws. An administrator opens Removals, and filters by the system Vault.
- **Right answer:** Ann, Bo and Cy. By the same line of NOTES.md that's one system, and one answer has just covered all three. Someone who works through Removals a system at a time would leave Cy's access on.
- **What it did:** It offers "vault" (1) and "Vault" (2), and "Vault" shows only Ann and Bo. The System filters on Approvals and on a review's page do the same, and so does Job title on Employees. The search box finds all three.

### For the owner to decide

Each of these was seen, and could hurt someone, but may be what you want.

- **Namesakes can't be told apart.** With two Reps called Bo who both have Vault, "Same answer for" lists "Bo" and "Bo", and their flags' pages read the same. A manager who means to withdraw one has to guess, and the decision is final.
- **A keep can say "Approved through" a date, and never be an approval.** Cy becomes a Lead after the review starts. Neither his line nor his flag mentions it. Mia keeps him through 2027-09-30, and his flag says "Approved through Sep 30, 2027", but Approvals doesn't have him. A flag also goes on saying that after its approval is ended by hand.
- **A carried flag doesn't say that its approval has ended.** Ann's Vault is carried over, and she then becomes an Intern in IT. Her flag still says "Approved through" and "Nobody has to decide this". Ending the approval, to make the flag wait, is refused as not in force.
- **An administrator can choose who reviews their own access.** Bo imported a row that made a colleague his manager, and started a review. The colleague was asked, and approved Bo's access for a year. You've said that administrators are trusted, but rule 1 says that nobody can "choose who does".
- **A leaver's account under a tagged address stays enabled.** Di, at di@, signs in as the security reviewer di+2@. Once she was marked as having left, that account still decided a flag. Rule 1 already takes it for hers.

These gaps are in README.md or NOTES.md, and behave as they say. They're listed in case you want another look:
- An account at an unrelated address can keep its owner's access, and an administrator can close a review with their own flags waiting.
- An old file brings a withdrawn system back into the directory, even after its removal is confirmed. The preview says only "Gains Vault".
- A mistaken import ends approvals for good, and its preview doesn't mention them.
- In a file with no semicolon, `Payroll, read only` becomes two systems.
- An import takes a newcomer at a leaver's address for the leaver, and the newcomer can't be invited.

One small thing: after someone signs out with a decision that they typed and never sent, the sign-in page says that "A change made by the previous account may or may not have been saved". Nothing was.

### What was tried

All of it was on the built server, by direct calls and in Chromium.
- **Ticks:** a double click, a half-typed date, two tabs, going offline, and leaving or reloading during a save. Also a ticked or open flag that's decided or handed over meanwhile, a draft on a ticked flag, and a save while the server is killed and restarted.
- **Callers:** a visitor, another manager, a flag's own subject, three saves at once, and a session that ends before someone else signs in. Also repeated, missing and unlike ticks, and the edges of dates and reasons.
- **The directory:** an edit that crosses a withdrawal, and 23 odd files, among them ones cut short, doubled, or with other separators, repeated columns or invisible names.
- **Approvals:** carrying over, ending by hand and by a change of job, and dates in Honolulu's time zone.
- **Size:** 200,000 flags, all decided by ticks, once with 160,000 approvals and once with 200,000 removals. No call that was timed took over about 4 s. The queue, the review, its download and Removals all worked in the browser at that size.

Not tried: an approval's date running out, real mail, a failing disk, and data from an earlier release.
