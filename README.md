# Unusual Access Review

An access review that asks managers about only the permissions that few of a person's peers hold. An administrator lists employees, by hand or from a CSV file, and starts a review. Each manager gets a queue of flags, rarest first, and keeps or withdraws each with a reason. Withdrawals wait on a list until someone confirms that the access is gone, and a review can be downloaded for an auditor. NOTES.md has the roles and the rules.

    ADMIN_EMAIL=you@example.com ADMIN_PASSWORD=a-long-password stet run --watch

Sign in at http://127.0.0.1:8081. To try it, load the sample company under Employees, Import, and start a review. Invite a manager from the review's Reviewers tab, and `stet run` prints the link that it would mail them. Running it this way, and `stet test`, need Node 22.15 or later.

## What's proved, and what's tested

**Proved for every mutation,** in src/rules.stet:
- The first decision on a flag is never changed or removed, and it says who made it and when.
- Nobody decides, hands over or confirms the removal of a flag on an employee who has, or is recorded as having had, their email address. A second account under another address isn't detected.
- A flag is only decided while its review is open, by whoever was asked, a security reviewer or an administrator. Only an administrator hands one over.

**Proved for any list of people,** in src/peers.stet, src/outliers.stet and share/comparison.stet:
- Each count of peers and holders is exact, and leaves out the person under review.
- A group widens to the department, and then to the company, just when it's too small.
- The permissions that are found are just those that the review's policy flags, and they come in order of the share of peers who hold them.
- A permission that no peer holds is flagged just if there are enough peers, and one that most hold never is. The exact percentage in between is only tested.

Making that list from the directory, and saving what's found as flags, are only tested. That includes a run of the built server with 10,000 employees.

**Checked on every change,** but not proved: who may change the directory or a review, that no employee or address is forgotten, that one review is open at a time, and that a flag's figures fit its review's policy and never change.

**Only tested:** who may see what, that a fair decision is saved, imports, mail, and everything on the page. The tables are private to src/state.stet and its parts, and a test compares what outsiders are sent with a decision and without one. The proofs trust Stet's store.

## Where things are

- src/records.stet has the saved rows, and src/access.stet and src/decisions.stet say who may see and do what. src/scan.stet turns the directory into flags. src/routes.stet lists the files that the page calls.
- site/src/ is the page, which starts in app.stet. share/ is used by both sides.
- The page uses Stet's look, data_table, uploads, icons, dialog, toasts, tabs, menus, tooltips, shortcuts and combobox. It leaves out extra/panes, since the queue's list needn't be resized and has to give way to the flag on a phone. It leaves out extra/diff_view, since an import's preview compares records and not text.

## Putting it online

For a hosting service, run `stet release --verify --target x86_64-linux-gnu` and then `stet deploy docker`, which adds a Dockerfile and out/backup. Ship everything in out/, and give it these settings. `stet doc DEPLOY BACKUPS` has the rest.
- HOST=0.0.0.0 serves other machines, and PORT is 8080 by default. HOSTS lists the names that people call it by, separated by commas, such as notes.example.com or a router's nas.lan or nas.fritz.box. The server refuses any other, apart from an address or a local name such as localhost.
- STET_BEHIND_PROXY=https says that a proxy in front of it handles TLS. With no proxy, as on a local network, set it to `none`. Passwords and cookies then travel unencrypted.
- DATA is the folder that it saves in, which has to be on a disk that lasts. After the first start, set DATA_THERE=1, so that it won't start empty if that disk is missing. Back it up with `out/backup --from FOLDER --to NEW_FOLDER`, and never with cp.
- ADMIN_EMAIL and ADMIN_PASSWORD add an admin. Use an address that's yours, since its mail can reset the password. If no admin can sign in, a new address adds another.
- SMTP is the mail relay's HOST:PORT, and SMTP_LOGIN is user:password@HOST if it needs a login. MAIL_FROM is the sender's address, and SITE_URL is where a mail's links lead.
