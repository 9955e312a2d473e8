# Reviews

## 2027-01-08, of dcb1ad2

One new bug, in the employee's form. This review looked where the one below didn't. The code hasn't changed since that one, so its two bugs and its questions are still open.

### Bug

**Typing a system's name and pressing Enter gives the employee a different system, which can hide unusual access.**
- **Input:** Import eight Sales Reps with `Mail;Payroll Self Service`. Under "Add an employee", enter Ann, another Sales Rep. In Systems, type `Mail` and Enter, and then `Payroll` and Enter. Save, and start a review at 20% and 5 peers.
- **Right answer:** Ann has Mail and Payroll, and her Payroll is flagged, held by 0 of 8 peers. The field's own hint says "Pick from the list, or type a new system and press Enter", and nothing was picked.
- **What it did:** Ann is saved with Payroll Self Service, held by 8 of 8, and the review has no flags. The only signs are a shaded suggestion, and the other name in the field afterward.
- **Also seen:** It happens when editing too, and to a name that's already in use. Typing `Vault` in full gives "Azure Key Vault" if someone has each. In the sample company, `Okta` gives "Okta Admin" and `AWS` gives "AWS Production". Leaving the field by Tab keeps what was typed.

### For the owner to decide

Each of these was seen, and could hurt someone, but may be what you want.

- **Removals can say to switch off access that a new job needs.** Ann's Vault is withdrawn, and before that's confirmed she moves to a job where everyone has Vault, and is given it again. It's no longer rare, so no review lets anyone keep it. The removal stays to do, and can only be cleared by confirming it.
- **A mistyped address stays with the employee after it's corrected.** Bo is given sam@ by mistake, which is a security reviewer's account, and it's changed straight back. Sam can't then be added to the directory while his account is enabled, and marking Bo as having left disables Sam's account. If the slip was the administrator's own address, they're refused with "You can't mark yourself as having left".
- **An import ignores a column headed "Manager email", and doesn't say so.** The preview shows no new employee's manager, so it looks right. Everyone is added with no manager, and their flags go to the security team, where they have to be handed over one at a time.

### What was tried

It was on the built server, by direct calls and in Chromium, apart from the date running out, which was a scene. Nothing else was wrong.
- **Forms:** adding and editing an employee, starting a review, and handing a flag over while moving to another. Also 16 odd addresses, files in other encodings, odd names in a filter, and bad numbers in a page's address.
- **Accounts:** used, canceled and disabled invitations, two administrators demoting each other at once, a new ADMIN_EMAIL, and a role changed or an account disabled while its page is open.
- **Mail, through a relay on this machine:** refused and deferred addresses among good ones, an outage with a restart, and 1,000 invitations and reminders.
- **An approval's date running out** while Approvals and the forecast are open.
- **Earlier data:** what 94e3cba, f282548 and ecc0203 saved in the middle of a review. Each opened as it was, and the review could go on.
- **Storage:** writes that fail and then work again, which lost no saved decision. A file cut short, a missing folder with DATA_THERE, and a second server on the same data each stop it from starting, with the cause.
- **Size:** 20,000 employees through 12 reviews, with 450,000 decisions. No call that was timed took over 1.5 s, and the server stayed near 400 MB at most. The import and the employee's form were quick in the browser with 10,000.

Not tried: a relay with TLS or a login, and the Docker files and backups, whose tool isn't on this machine.

## 2027-01-08, of 11461aa

Two bugs, both about names that differ only by case. None was found in "Same answer for", or in who may see and do what.

### Bugs

**1. A Turkish name in capitals splits a peer group, and hides unusual access.**
- **Input:** Import six Reps in `Satış` with `Mail`, six Clerks in `Finans` with `Mail;Vault`, and Ali, a Rep in `SATIŞ`, with `Mail;Vault`. Start a review at 20% and 5 peers.
- **Right answer:** One flag, on Ali's Vault, held by 0 of 6 peers. SATIŞ is Satış in capitals, and NOTES.md says that departments, titles and systems are compared without regard to case. The same file with `Sales` and `SALES` gives that flag.
- **What it did:** The review has no flags, and nothing warns of it. Ali is compared with the whole company, where 6 of 12 hold Vault. `Bilişim` and `BİLİŞİM` do the same.

**2. A table's filter takes two spellings of a name for two names, and leaves rows out.**
- **Input:** The ticket's company, where Cy is a "REP" with "vault". On flag 2, Mia ticks all and withdraws. An administrator opens Removals, and filters by the system Vault.
- **Right answer:** Ann, Bo and Cy. By the same line of NOTES.md that's one system, and one answer has just covered all three. Someone who works through Removals a system at a time would leave Cy's access on.
- **What it did:** It offers "vault" (1) and "Vault" (2), and "Vault" shows only Ann and Bo. The System filters on Approvals and on a review's page do the same, and so does Job title on Employees. The search box finds all three.

### For the owner to decide

Each of these was seen, and could hurt someone, but may be what you want.

- **Namesakes can't be told apart.** With two Reps called Bo who both have Vault, "Same answer for" lists "Bo" and "Bo", and their flags' pages read the same. A manager who means to withdraw one has to guess, and the decision is final.
- **A keep can say "Approved through" a date, and never be an approval.** Cy becomes a Lead after the review starts. Neither his line nor his flag mentions it. Mia keeps him through 2027-09-30, and his flag says "Approved through Sep 30, 2027", but Approvals doesn't have him. A flag also goes on saying that after its approval is ended by hand.
- **A carried flag doesn't say that its approval has ended.** Ann's Vault is carried over, and she then becomes an Intern in IT. Her flag still says "Approved through" and "Nobody has to decide this". Ending the approval, to make the flag wait, is refused as not in force.
- **An administrator can choose who reviews their own access.** Bo imported a row that made a colleague his manager, and started a review. The colleague was asked, and approved Bo's access for a year. You've said that administrators are trusted, but rule 1 says that nobody can "choose who does".
- **A leaver's account under a tagged address stays enabled.** Di, at di@, signs in as the security reviewer di+2@. Once she was marked as having left, that account still decided a flag. Rule 1 already takes it for hers.

These gaps are in README.md or NOTES.md, and behave as they say. They're listed in case you want another look:
- An account at an unrelated address can keep its owner's access, and an administrator can close a review with their own flags waiting.
- An old file brings a withdrawn system back into the directory, even after its removal is confirmed. The preview says only "Gains Vault".
- A mistaken import ends approvals for good, and its preview doesn't mention them.
- In a file with no semicolon, `Payroll, read only` becomes two systems.
- An import takes a newcomer at a leaver's address for the leaver, and the newcomer can't be invited.

One small thing: after someone signs out with a decision that they typed and never sent, the sign-in page says that "A change made by the previous account may or may not have been saved". Nothing was.

### What was tried

All of it was on the built server, by direct calls and in Chromium.
- **Ticks:** a double click, a half-typed date, two tabs, going offline, and leaving or reloading during a save. Also a ticked or open flag that's decided or handed over meanwhile, a draft on a ticked flag, and a save while the server is killed and restarted.
- **Callers:** a visitor, another manager, a flag's own subject, three saves at once, and a session that ends before someone else signs in. Also repeated, missing and unlike ticks, and the edges of dates and reasons.
- **The directory:** an edit that crosses a withdrawal, and 23 odd files, among them ones cut short, doubled, or with other separators, repeated columns or invisible names.
- **Approvals:** carrying over, ending by hand and by a change of job, and dates in Honolulu's time zone.
- **Size:** 200,000 flags, all decided by ticks, once with 160,000 approvals and once with 200,000 removals. No call that was timed took over about 4 s. The queue, the review, its download and Removals all worked in the browser at that size.

Not tried: an approval's date running out, real mail, a failing disk, and data from an earlier release.
