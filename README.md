# Unusual Access Review

An access review that asks managers about only the permissions that few of a person's peers hold. An administrator lists employees, by hand or from a CSV file, and starts a review. Each manager gets a queue of flags, rarest first, and keeps or withdraws each with a reason. One answer can cover others with the same job and system. A keep that has a date is an approval, and later reviews carry it over until then instead of asking again. Withdrawals wait on a list until someone confirms that the access is gone, and a review can be downloaded for an auditor. NOTES.md has the roles and the rules.

    ADMIN_EMAIL=you@example.com ADMIN_PASSWORD=a-long-password stet run --watch

Sign in at http://127.0.0.1:8081. To try it, load the sample company under Employees, Import, and start a review. Invite a manager from the review's Reviewers tab, and `stet run` prints the link that it would mail them. Running it this way, and `stet test`, need Node 22.15 or later.

## For administrators and auditors

- **An auditor should check the download's "Decider's address" column.** Nobody can review their own access under their address with another tag, such as ann+2@ for ann@, but an account at an unrelated address isn't detected. Administrators are trusted: they write the directory, and choose each account's name.
- **A row that says "Carried over" wasn't decided in that review.** Its decider, address, time and reason are those of the approval, from the review in "Carried from". To have everything looked at afresh, start a review with "Ask about everything".
- **Several rows can have the same decider, time and reason,** since a reviewer can give one answer for up to 100 other flags with the same job and system. Each is still a decision of its own, and its approval or removal is ended or confirmed by itself.
- **An import can end approvals for good.** One that changes someone's job, leaves out a system or marks them as having left ends theirs, and correcting it revives none. So read the preview first.
- **Never give a newcomer an address that someone has used.** Accounts aren't retired, so the newcomer couldn't have their own. With the old one, they'd get its role and decide under its name. An import would also take them for the leaver who had that address.
- **A mistyped address goes on counting as that employee's,** even once it's corrected.
- **A leaver's account under a tagged address has to be disabled by hand,** such as di+2@ for di@.
- **A removal stays to do when a new job brings the system back.**
- **A flag gives its approval's original date.** Only Approvals says what's in force.
- **An import ignores other headings,** such as "Manager email". It reads name, email, department, title, manager and systems.
- **Accents count, even where capitals usually drop them.** Satis is another department than Satış, and ETUDES another than Études. Only I, i, İ and ı are one letter.
- **Commas in an import.** If any systems cell in a file has a semicolon, commas are part of the names throughout that file, as in `Mail;Payroll, read only`. Otherwise they separate systems. Line breaks always do. Systems that are already saved stay as they are, so import a file again if its names were split.
- **A review can have up to 200,000 flags.** A larger one is refused, and the forecast gives its count beforehand.

## What's proved, and what's tested

The proofs are about the server. They trust Stet's store, and that its sign-in gives the right user and role. They cover this build's changes, so rows that an earlier build saved aren't checked again.

**Every proof takes a few comparisons on trust.** Which departments, titles and systems count as the same, which of two decisions on one permission in one review is the later, how people's names are sorted, and that an address's case is ignored, are only tested.

**Proved of every change to the saved data,** in src/rules.stet. All but the last five are also checked as each change is made.
- The first decision on a flag is never changed or removed.
- Nobody decides their own flag, hands it over, confirms its removal or ends its approval by hand. A flag is their own if its employee has or has had their account's address, with any tag or none. An account keeps its address, and no employee or former address is forgotten. A second account under an unrelated address isn't detected.
- A flag that can still be decided never comes to be asked of its own employee's address, past or present, with any tag or none.
- A flag is only decided while its review is open, by whoever was asked, a security reviewer or an administrator. Only an administrator hands one over, and only while it's waiting. Working out whose an address is, once it has been edited or reused, is only tested.
- A new decision's reason has a visible letter or digit. Which characters those are is only tested.
- Only a keep has a date, which is 1 to 365 days after the day in UTC on which it's saved.
- An approval that has ended stays ended. Only a security reviewer or an administrator ends one by hand, with a reason that has a visible letter or digit.
- A flag is only carried over as its review starts, with its approval's own date, and never in a review that asks about everything. It only starts waiting while its review is open, once that approval has been ended by hand.
- A withdrawal takes the permission out of the directory, which otherwise only an administrator changes. Only a security reviewer or an administrator confirms its removal, and at most once.
- Only an administrator starts or closes a review. None starts until the last is closed, and a review only changes by being closed.
- Each decision, removal and ending by hand, and a review's start and close, is saved with the account that really did it, and the time. That the account then stays, and keeps its name, is only tested.
- Once a review has started, no flag is added to it or removed, and no flag's employee, system or figures change.
- A new review has at most 200,000 flags.
- A removal can't be confirmed while the latest decision on that employee and system is to keep it.
- A new review is saved with just the flags and totals that a scan of the directory gives under its policy, in that order.
- Unless a review asks about everything, it carries over every flag that has an approval in force for that person, job and system, and no other. An approval is in force until its date passes, it's ended, or there's a later decision on the permission.
- An approval is ended as soon as its employee has left, lacks the system or has another job than its flag shows.
- Once a review is closed, none of its flags is decided, or starts or stops being carried over.

**Proved of the scan that finds the flags,** in src/scan.stet. src/scan_spec.stet defines the terms.
- Each count of peers and holders is exact, and leaves out the person under review and anyone who has left.
- A group widens to the department, and then to the company, just when it's too small.
- A current employee's permission is flagged, once, if there are enough peers and at most the chosen percentage of them hold it. Nothing else is.
- Each flag names the right employee and system, and is asked of their manager, apart from the cases in NOTES.md.
- The smallest share comes first, then the larger group, and then the earlier name. One person's tied flags are in no promised order.

That holds for any directory and policy, unless the scan is refused for having too many flags. That a refused scan really has that many is only tested.

**Proved of deciding,** in src/state/:
- Someone who may decide a flag is never refused if their reason, date and ticks are valid.
- Ticks are only valid on a waiting flag's form. They can be on up to 100 other waiting flags of its review, once each. Each has to show the same job and system, and be one that the reviewer could decide alone.
- A save decides the open flag and the ticked ones, all or none, and no other. Each gets the verdict, reason and date as given, and the same decider and time.
- A withdrawal takes the system from each of those flags' employees, and a save changes the directory in no other way.
- A save ends those employees' approvals that no longer fit, because they've left, changed job or lost the system. It ends no other, except by being a later decision on the same permission. Editing an employee also ends only approvals that no longer fit.
- Someone who may confirm a removal is never refused. Someone who may end an approval by hand can do so while it's in force, and at no other time.

That the page sends just the flags that are ticked, that the routes pass on what they were sent, and that ending an approval makes its carried flag wait, are only tested.

**Proved of what people are sent,** in src/flags.stet, src/alike.stet, src/queue.stet, src/removals.stet, src/approvals.stet and src/privacy.stet:
- A review's list has all the flags that the user may see, and no others. A flag's page and the queue show no others either.
- All three give each flag's saved name, system and counts, and the list and the queue keep the saved order. The job shown, and who was asked, are only tested.
- A review's list and a flag's page give the saved verdict, reason and date, with the name and address of the account that decided. Whether an undecided flag says Waiting or Not decided is only tested.
- A review's list and a flag's page give the employee's current address.
- The earlier decision on a flag's page is the last one before its own, on that employee and system, that the user may see. There's none only if they may see none.
- For a carried flag, they give the approval's date. They give its reason, decider, address and time if the user may see the approval's own flag. Otherwise they give none of that, and don't name its review. That they name the right review is only tested.
- The queue has no carried flag. That it has just the waiting flags that the user can decide is only tested.
- Only a waiting flag's page says that its employee has since left or lost the system. That it says so rightly, there or under "Same answer for", is only tested.
- "Same answer for" lists the first 100 flags that could be ticked, in the review's order and with their saved names, and no others. It's empty unless the user could decide the open flag too.
- Each of those lines has the same address as its flag's page gives that user, and the same earlier verdict, review's name and reason, or none if the page has none.
- A manager is refused Removals and Approvals.
- Removals sets an unconfirmed row aside just while the latest decision on that permission is to keep it, and names that review. That its rows are all the withdrawals and nothing else, with the right people and systems, and in order, is only tested.
- Approvals gives every approval that's in force, and calls no other one in force. Its order and details, and that it has every one ended by hand, are only tested.
- A manager who wasn't asked about a flag can't read its decision, its removal or its approval's ending from any reply or refusal about flags, reviews, the queue, approvals or removals. Two knock-on effects are outside that proof. A withdrawal changes the directory, and so later reviews' counts. And an approval can carry over a later flag of their own, which shows its date.

These cover today's seven queries on those subjects. They don't cover the replies to changes, mail or timing. That a fair query is answered at all is only tested.

**Checked at run time,** but not proved: the limits on reasons, names and systems, that no two employees or accounts share an address, and that nobody is their own manager.

**Only tested:**
- That outsiders can't tell anything of a change to the directory, another manager's flags, a hand-over, an approval, a removal or an invitation, beyond what NOTES.md says they learn. src/privacy.tests and src/routes.tests compare the replies to queries and mutations with each secret and without it.
- Signing in, and that only an administrator can see the directory, invite someone, give a role or disable an account.
- The forecast, the totals of kept, withdrawn and carried flags, imports, mail, and everything on the page, including the filters and the auditor's download.
- The server as a whole. src/model.tests compares it with a plain model on generated actions. On the built program, test/large_company.py reviews 10,000 employees and imports the largest files, test/huge_review.py tries both sides of the limit on flags, test/huge_carry.py carries flags over at that limit, and test/huge_alike.py saves one answer for 101 flags there and lists them in the next review.

## Where things are

- src/records.stet has the saved rows, and the parts in src/state/ say who may see and do what. src/scan.stet turns the directory into flags, and src/proofs/scan.stet has its lemmas. src/routes.stet lists the files that the page calls.
- site/src/ is the page, which starts in app.stet. share/ is used by both sides, and share/names.stet says which names are the same.
- The page uses Stet's look, data_table, drafts, uploads, icons, dialog, toasts, tabs, menus, tooltips, shortcuts and combobox. It leaves out extra/panes, since the queue's list needn't be resized and has to give way to the flag on a phone. It leaves out extra/diff_view, since an import's preview compares records and not text. "Same answer for" is plain tick boxes, and not data_table's selection or combobox's MultiSelect, since it has nothing to sort or search, and every name and warning should be in view before a final decision.

## Putting it online

For a hosting service, run `stet release --verify --target x86_64-linux-gnu` and then `stet deploy docker`, which adds a Dockerfile and out/backup. Ship everything in out/, and give it these settings. `stet doc DEPLOY BACKUPS` has the rest.
- HOST=0.0.0.0 serves other machines, and PORT is 8080 by default. HOSTS lists the names that people call it by, separated by commas, such as notes.example.com or a router's nas.lan or nas.fritz.box. The server refuses any other, apart from an address or a local name such as localhost.
- STET_BEHIND_PROXY=https says that a proxy in front of it handles TLS. With no proxy, as on a local network, set it to `none`. Passwords and cookies then travel unencrypted.
- DATA is the folder that it saves in, which has to be on a disk that lasts. After the first start, set DATA_THERE=1, so that it won't start empty if that disk is missing. Back it up with `out/backup --from FOLDER --to NEW_FOLDER`, and never with cp.
- Back it up before you upgrade to the release that added approvals. That opens the older data as it was, but an earlier release can't open what it saves.
- For the largest reviews, give it 2 GB of memory. A call about a review may use 1 GiB and save 256 MiB. That's enough to count a million flags, or to save 200,000 whose four names have 200 bytes each. Far past either, the call fails with a message about that limit, and saves nothing.
- ADMIN_EMAIL and ADMIN_PASSWORD add an admin. Use an address that's yours, since its mail can reset the password. If no admin can sign in, a new address adds another.
- SMTP is the mail relay's HOST:PORT, and SMTP_LOGIN is user:password@HOST if it needs a login. MAIL_FROM is the sender's address, and SITE_URL is where a mail's links lead.
