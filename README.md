# Unusual Access Review

This web app helps a company check who can use its systems, without asking managers about every permission. It compares each employee with their peers, who have the same department and job title, and flags only the permissions that few of those peers hold. A manager keeps or withdraws each flagged permission and gives a reason, and an auditor gets the record as a spreadsheet.

The app isn't connected to the company's systems. An administrator tells it who has what, and someone has to switch each withdrawn permission off. NOTES.md has the roles and the rules.

## Running a review

This example uses a sample company that comes with the app. You need Stet, and Node 22.15 or later. Start the server in this folder:

    ADMIN_EMAIL=you@example.com ADMIN_PASSWORD=a-long-password stet run

1. **Sign in** at http://127.0.0.1:8080 with that address and password, once the terminal says "ready". You're the administrator.
2. **List the employees.** Go to Employees, press Import and "Preview a sample company", and then "Apply 47 changes". For your own company, you'd choose a CSV file there, or add people by hand.
3. **Start the review.** Go to Reviews and press "Start a review". The form begins by flagging what at most 20% of peers hold, in groups of at least 5, and says that 14 of 223 permissions would be flagged. Press "Start the review".
4. **Invite a manager.** On the review's Reviewers tab, press Invite beside Omar Farouk. The terminal prints the link that would be mailed to him. Open it in a private window, choose a password, and sign in as omar@example.com. His queue says "3 permissions need a second look".
5. **Withdraw a permission.** As Omar, press "Start with the rarest". The flag is on Dana Whitfield, and says "0 of 8 peers hold ADP Payroll". Choose "No, withdraw it", give the reason `She left Finance`, and press "Save decision". A decision is final.
6. **Keep two at once.** The next flag is on Quinn Murphy's Zendesk. Tick Rosa Alvarez under "Same answer for", choose "Yes, keep it", give a reason, and press "Save 2 decisions". His queue now says "Nothing is waiting for you". Had he given a date under "Don't ask again through", each keep would be an approval, which later reviews carry over until then.
7. **Confirm the removal.** As the administrator again, go to Removals, which says "1 to do". Once Dana's ADP Payroll is switched off, press "Confirm removal" and "It's removed".
8. **Close the review.** Open it from Reviews, and press "Close the review". It warns that 11 flags will be recorded as not decided, since the other managers haven't answered. Press "Close it".
9. **Download it for the auditor.** Press "Download CSV". The file has a row for each of the 14 flags, and these are some of the columns in Dana's:

| Employee | System | Peers | Holders | Status | Decided by | Decider's address | Reason |
|-|-|-|-|-|-|-|-|
| Dana Whitfield | ADP Payroll | 8 | 0 | Withdrawn | Omar Farouk | omar@example.com | She left Finance |

## Limits

**Telling who is who**
- The app goes by email addresses. It knows that ann+2@ is ann@, but it can't tell that an account at an unrelated address is hers. Administrators are trusted, since they write the directory and choose each account's name. So an auditor should check the download's "Decider's address" column.
- Namesakes read the same in Approvals, the queue's side list and a review's table, until the flag is opened.
- Never give a newcomer an address that someone has used. Accounts aren't retired, so the newcomer couldn't have their own. With the old one, they'd get its role and decide under its name. An import would also take them for the leaver who had that address.
- A mistyped address goes on counting as that employee's, even once it's corrected.
- A leaver's account under a tagged address, such as di+2@ for di@, has to be disabled by hand.

**Imports and names**
- An import reads the columns name, email, department, title, manager and systems. It ignores any other, such as "Manager email".
- If any systems cell in a file has a semicolon, commas are part of the names throughout that file, as in `Mail;Payroll, read only`. Otherwise they separate systems. Line breaks always do. Systems that are already saved stay as they are, so import a file again if its names were split.
- Accents count, even where capitals usually drop them. Satis is another department than Satış, and ETUDES another than Études. Only I, i, İ and ı are one letter.

**Approvals and removals**
- An import that changes someone's job, leaves out a system or marks them as having left ends their approvals for good, and correcting it revives none. So read the preview first.
- A flag gives its approval's original date, even if that has ended early. Only Approvals says what's in force.
- A removal stays to do when a new job brings the system back.

**Reading the download**
- A row that says "Carried over" wasn't decided in that review. Its decider, address, time and reason are those of the approval, from the review in "Carried from". To have everything looked at afresh, start a review with "Ask about everything".
- Several rows can have the same decider, time and reason, since one answer can cover up to 100 other flags. Each is still a decision of its own, and its approval or removal is ended or confirmed by itself.

**Size**
- A review can have up to 200,000 flags. A larger one is refused with its count and the limit, and the form says the same beforehand.
- The page imports files of up to 3 MB.

## What's proved, and what's only tested

The proofs are about the server. They trust Stet's store and its sign-in, and don't check again what an earlier release saved.

**These are proved:**
- **A review flags just the unusual access.** It has one flag for each permission that few enough of a current employee's peers hold, and no others, rarest first. The counts are exact, leave out the person and anyone who has left, and never change. A group widens just when it's too small.
- **Nobody reviews their own access.** An account at an address that an employee has or has had, with any tag or none, can't decide their flag, hand it over, confirm its removal or end its approval by hand.
- **Only the right people act.** A flag is only decided while its review is open, by whoever was asked, a security reviewer or an administrator. Only the last two confirm removals and end approvals by hand. Only an administrator starts or closes a review, hands a flag over, or changes the directory other than by a withdrawal.
- **The first decision stands.** It's saved with a reason, the account that made it and the time, and is never changed or removed. Once a review is closed, none of its flags is decided, or starts or stops being carried over.
- **A save does what was asked.** Someone who may decide a flag is never refused if their reason, date and ticks are valid. The open flag and the ticked ones all get that answer, or none does, and no other flag is decided. A withdrawal takes the system from just those employees.
- **An approval spares only what it covers.** Its date is 1 to 365 days ahead. Unless a review asks about everything, it carries over just the flags that have an approval in force for that person, job and system. An approval ends for good as soon as its employee leaves, changes job or loses the system.
- **Nobody is told to switch off what was last kept.** An unconfirmed removal is set aside just while the latest decision on that permission is to keep it, and can't be confirmed then.
- **The lists are true to what's saved.** A review's list has just the flags that the user may see, with their saved names, counts and decisions. Approvals has every approval that's in force, and calls no other in force. A line under "Same answer for" gives the same address and earlier decision as its flag's page.
- **A manager can't read the decisions on flags that weren't asked of them,** in any reply or refusal to a query about flags, reviews, the queue, approvals or removals. That leaves out two effects. A withdrawal changes later reviews' counts, and an approval shows its date on a flag of theirs that carries it over.

**These are only tested:**
- The comparisons that the proofs take on trust: which names are the same, how people's names sort, that an address's case is ignored, whose an address is once it has been edited or reused, which characters make a reason, and which of two decisions on one permission in one review is the later.
- That the page and the routes pass on what was entered, and everything that the page shows, including the filters and the auditor's download.
- That the queue has all of a reviewer's waiting flags, that Removals has all the withdrawals, and that ending an approval makes its carried flag wait.
- Signing in, invitations, roles, imports, mail, the forecast, the totals of decisions, and that only an administrator sees the directory and the accounts.
- That outsiders learn nothing else, as from the replies to changes. Nothing checks what the timing of a reply gives away.
- That a query or a review isn't refused without cause, and that the app copes with 10,000 employees and 200,000 flags.

The limits on reasons, names and systems are checked on every call, and so are the rules that no two employees or accounts share an address, and that nobody is their own manager.

## Where things are

- src/records.stet has the saved rows, and src/state.stet their tables. Each file in src/state/ says who may see and do what for one subject, such as decisions, approvals or removals. src/rules.stet has the rules that every change has to pass.
- src/routes.stet lists the files that the page calls. src/scan.stet turns the directory into flags, and src/scan_spec.stet says what those should be.
- Most claims stand at the top of their functions, and `stet prove --list-claims` lists them. src/privacy.stet has those on what a manager can't learn, and src/proofs/ has the lemmas.
- site/src/ is the page, which starts in app.stet. share/ is used by both sides, and share/names.stet says which names are the same.
- `stet run --watch` serves the page at port 8081 and follows your edits. The links that it prints still say 8080, so change that.
- `stet test` runs the .tests files, whose shared helpers are in src/helpers/. src/model.tests compares the server with a plain model. With `--scripts`, it also runs those in test/, which try the largest inputs on the built server.
- The page uses Stet's look, data_table, drafts, uploads, icons, dialog, toasts, tabs, menus, tooltips, shortcuts and combobox. It leaves out extra/panes, since the queue's list needn't be resized and has to give way to the flag on a phone. It leaves out extra/diff_view, since an import's preview compares records and not text. "Same answer for" is plain tick boxes, and not data_table's selection or combobox's MultiSelect, since it has nothing to sort or search, and every name and warning should be in view before a final decision.

## Putting it online

For a hosting service, run `stet release --verify --target x86_64-linux-gnu` and then `stet deploy docker`, which adds a Dockerfile and out/backup. Ship everything in out/, and give it these settings. `stet doc DEPLOY BACKUPS` has the rest.
- HOST=0.0.0.0 serves other machines, and PORT is 8080 by default. HOSTS lists the names that people call it by, separated by commas, such as notes.example.com or a router's nas.lan or nas.fritz.box. The server refuses any other, apart from an address or a local name such as localhost.
- STET_BEHIND_PROXY=https says that a proxy in front of it handles TLS. With no proxy, as on a local network, set it to `none`. Passwords and cookies then travel unencrypted.
- DATA is the folder that it saves in, which has to be on a disk that lasts. After the first start, set DATA_THERE=1, so that it won't start empty if that disk is missing. Back it up with `out/backup --from FOLDER --to NEW_FOLDER`, and never with cp.
- Back it up before you upgrade to the release that added approvals. That opens the older data as it was, but an earlier release can't open what it saves.
- For the largest reviews, give it 2 GB of memory. A call about a review may use 1 GiB and save 256 MiB. That's enough to count a million flags, or to save 200,000 whose four names have 200 bytes each. Far past either, the call fails with a message about that limit, and saves nothing.
- ADMIN_EMAIL and ADMIN_PASSWORD add an admin. Use an address that's yours, since its mail can reset the password. If no admin can sign in, a new address adds another.
- SMTP is the mail relay's HOST:PORT, and SMTP_LOGIN is user:password@HOST if it needs a login. MAIL_FROM is the sender's address, and SITE_URL is where a mail's links lead.
