# Notes

## Open questions

None.

## Rules that must always hold

1. Nobody reviews their own access, not even an administrator. They can't decide a flag on it, hand that over, confirm its removal or end its approval by hand, and a flag that can still be decided never comes to be asked of them. An account is theirs if they have or have had its address, with any tag or none. A tag runs from the first + up to the @, and outside this rule it makes another address. Administrators may still set anyone's manager, even their own.
2. The first decision saved on a flag stands, with any date. Nobody can change it or delete it.
3. Every decision has a reason, and says who made it and when. A new reason has a visible letter or decimal digit, in any script.
4. A flag is only decided while its review is open, by the person who was asked, a security reviewer or an administrator.
5. Peer counts never include the person under review.
6. Peers have the same department and title. If there are too few, the group widens to the department, and then to the company. Nothing is flagged on too few peers.
7. A review flags every permission that few peers hold, and no other.
8. Flags come rarest first. Each shows how many peers were compared and how many hold the permission, and those figures never change.
9. Only an administrator changes the directory, apart from the permission that a withdrawal takes out of it.
10. Only an administrator starts or closes a review. One is open at a time, and a closed one stays closed. No flag's status changes once its review is closed.
11. Nobody is told to switch off a permission whose latest decision was to keep it.
12. Everything that's saved still opens in a later release, with its flags, figures, decisions and reasons as they were.
13. A review skips asking about a rare permission only if, at its start, an approval was in force for that person, job and system.
14. A save decides the open flag and the ticked ones, all or none, and no other. Each gets a decision of its own, with the same verdict, reason, date, decider and time, and with the effects of one that's saved alone.
15. Two spellings that count as one name in a peer group are one name in reviews, decisions, approvals, removals and filters too.
16. A line under "Same answer for" gives the same address and earlier decision as that flag's page gives that reviewer, and tells a manager nothing of anyone else's flags.
17. Each person sees and does only this:

| Who | Sees | Does |
|-|-|-|
| A visitor | Nothing | Signs in. Nobody can join without an invitation |
| A manager | The reviews, with their totals of employees and permissions, and in them only the flags that they were asked about. Of those, the rank in the whole review, the counts of holders in the job, the department and the company, and the employee's current address. Of any other flag's decision, only an approval's date that's carried over to theirs | Keeps or withdraws those |
| A security reviewer | Every flag with its reason, even on their own access, the approvals and the removals | Keeps or withdraws any flag, ends approvals and confirms removals |
| An administrator | All that, the directory and the accounts | All that. Also lists employees, runs reviews, hands flags over and invites people |

## Other rules

README.md has the limits, and they aren't repeated here.

**Names**
- Departments, titles, systems and an import's headings are compared without regard to case, invisible characters or spaces at either end. Any run of spaces counts as one.
- A filter by system, department or job title has one choice for each name, labeled with one of its rows' spellings. It counts and shows all of those rows, and each keeps its own spelling.
- If an earlier release saved two spellings of one system for an employee, they become one when the employee is next edited or imported. A review that already has a flag for each keeps both. Each can be decided, and whichever is decided second is the later decision.

**Flags**
- Rarity is the share of peers who hold a permission. Of two equal shares, the one from the larger group comes first, and then they go by name.
- A flag is asked of the employee's manager when the review starts, and only moves if it's handed over. If there's no manager, they've left, or their address is one of the employee's own by rule 1, it's asked of every security reviewer and administrator but the employee. One that an earlier release asked of such an address waits for them to decide it or hand it over.
- A manager whose address is edited keeps their flags under the old one, unless another employee has or has had it. Those flags never pass to that employee, and reports go on naming the manager. A flag that records only an address, as when it's handed to someone outside the directory, goes with that address.
- A permission that was kept is flagged again if it's still rare, and waits unless it's carried over. A flag's page shows the last earlier decision on the permission that the reviewer may see, with its review's name. Any date there says "Originally approved through".
- A flag's page and its row in the download give the employee's current address, in earlier reviews too.
- A decision gives its account's address beside its name, on the flag's page, in Removals and in the download. So does a confirmed removal, in Removals.
- A waiting flag, and no other, says if its employee has left or no longer has the system. It can still be decided.
- A reason or a date that breaks a rule is refused with the cause, and nothing is saved.
- An unsaved decision is kept on the reviewer's device, with its flag, until they save it or sign out. Its ticks aren't.

**Same answer for**
- A waiting flag's form lists the review's other waiting flags that show the same department, title and system, and that the reviewer could decide alone. It has the first 100, in the review's order.
- Each line has a tick box and the employee's name and address. Like that flag's page, it says if they've left or lost the system, and gives the earlier decision's verdict, review and reason. A withdrawal is shown as a warning, and can be ticked like any other.
- None is ticked at first, and "Tick all" ticks those that are listed at that moment. With any ticked, the button gives the total, as in "Save 3 decisions". After a save, the queue moves on to the next flag that's still waiting.
- If someone else decides a ticked flag or takes it away, it leaves the list and the total. A save that was sent before the page heard of that is refused with the cause, and what was typed stays.

**Approvals**
- Only a keep may have a date, "Don't ask again through", which makes it an approval. It's empty at first, has to be 1 to 365 days after today, and is shown with the decision. These days are all in UTC.
- An approval is in force through its date, unless it ends early, which is for good. It ends when there's a later decision on that employee and system, or when someone ends it by hand.
- It also ends when the employee leaves, loses the system, or has another department or title than its flag shows. If that's already so when it's saved, it ends at once. No other edit ends it, even one that gives the employee its decider's address.
- Approvals lists those in force, soonest date first and then by the employee's name, as its flag has it. Each has its system, decider, address and reason. Those ended by hand come last, in the same order, with who, when and why, and stay listed after their date.
- Only one that's in force can be ended by hand, and that takes a reason like a decision's. If the open review carries it over, that flag starts waiting. Expiry and changes to the directory affect only later reviews.

**Carrying over**
- A flag is "Carried over" if its permission has an approval in force when its review starts. That isn't a decision, and extends no date. Closing the review leaves it carried over.
- It isn't waiting, so it's in no queue, causes no mail and can't be handed over. It can be decided alone while its review is open, and is then just kept or withdrawn.
- Its page gives the approval's date, review, decider, address, time and reason, as far as rule 17 allows.
- The download's last columns are "Approved through", for an approval or a carried flag, "Carried from" and "Employee's address".
- The forecast, a review's totals and the Reviewers tab count carried flags apart from the rest. Progress, in words and in its bar, is out of the flags that aren't carried over. If all are, both show that instead.
- A review that's started with "Ask about everything" carries nothing over, and says so on its page. Starting it ends no approval. The forecast follows that choice.

**Removals**
- A withdrawal takes the permission out of the directory at once, and waits for someone to confirm its removal from the system itself.
- An unconfirmed removal is set aside just while the latest decision on that employee and system is to keep it. It's listed after those to do and before those confirmed, and says "Kept since, in" and that review's name. It isn't counted as to do, and confirming it is refused.

**Reviews**
- Each review has its own policy, which the administrator chooses. If even the company has too few peers for it, the review is refused.
- A review can't start with a due date that has passed everywhere. After its due date it's shown as overdue, and flags can still be decided.
- An administrator can close a review that has flags waiting, even their own. Those are recorded as not decided, and the access stays.
- Reviewers who have an account are mailed when a review asks them about something, when a flag is handed to them or stops being carried over, and when an administrator reminds them. The mail names no employee or system.
- The Reviewers tab offers no invitation to a manager who has left, to an address that has since been edited, or to anyone outside the directory whose invitation was canceled. It says to hand their flags over. Anyone can still be invited from Accounts.

**The directory and accounts**
- An employee is never deleted, only marked as having left. Later reviews leave them out, and their account is disabled until an administrator enables it. Nobody can mark themselves.
- The directory lists an employee's systems with commas between them, or with semicolons if one's name has a comma.
- In the employee's form, Enter adds just the system that was typed, or none if nothing was, unless the arrow keys have moved to a suggestion. A click picks one too.
- A comma that's typed in the employee's form ends a system's name. A name with one can only be imported, or picked from the list once someone has it.
- No two employees have the same address. Nobody is their own manager, or has more than 200 systems.
- An edit that would leave a flag asked of its own employee, against rule 1, is refused. The flag has to be decided first, or handed over if it's waiting, or its review closed.
- Nobody can be given another employee's former address while its account is enabled.
- An import matches people by address, so edit a changed address by hand first. A row with someone's former address is refused.
- An import is all or nothing, and replaces the systems of everyone in it, so it can bring back one that was withdrawn.
- An account keeps its address and name.
- Nothing that an administrator does needs a second approval. They can demote or disable each other, but not themselves.
