# Notes

## Open questions

- **How few is "few", and how small is "too small"?** The brief doesn't say, so the administrator chooses both for each review. At first, a permission is flagged if at most 20% of peers hold it, and a group needs at least 5 peers.
- **What if even the company is too small?** Nothing is flagged on too few peers, so the review is refused until there are more employees or the minimum is lowered.
- **Does withdrawing switch the access off?** The app isn't connected to the company's systems. A withdrawal takes the permission out of the directory at once, and waits on a list until someone confirms that it's gone from the system itself.
- **How far is an administrator trusted?** An account and an employee are the same person if they share an email address. An administrator can't decide their own flags, but they write the directory and send the invitations. So they could leave out a permission of their own, or invite themselves under a second address. The app can't detect either.

## Rules that must always hold

1. Nobody reviews their own access. They can't decide a flag on it, choose who does, or confirm its removal. That goes for administrators too, and still holds after their email address is edited.
2. The first decision saved on a flag stands. Nobody can change it or delete it.
3. Every decision has a reason, and says who made it and when.
4. A flag is only decided while its review is open, by the person who was asked, a security reviewer or an administrator.
5. Peer counts never include the person under review.
6. Peers have the same department and title. If there are too few, the group widens to the department, and then to the company. Nothing is flagged on too few peers.
7. A review flags every permission that few peers hold, and no other.
8. Flags come rarest first. Each shows how many peers were compared and how many hold the permission, and those figures never change.
9. Only an administrator changes the directory, apart from the permission that a withdrawal takes out of it.
10. Only an administrator starts or closes a review. One is open at a time, and a closed one stays closed.
11. Each person sees and does only this:

| Who | Sees | Does |
|-|-|-|
| A visitor | Nothing | Signs in. Nobody can join without an invitation |
| A manager | The reviews, and in them only the flags that they were asked about | Keeps or withdraws those |
| A security reviewer | Every flag, and the removals | Keeps or withdraws any flag, and confirms removals |
| An administrator | All that, the directory and the accounts | All that. Also lists employees, runs reviews, hands flags over and invites people |
