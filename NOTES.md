# Notes

## Open questions
There are none. The owner has settled the earlier ones, and the reviews', which are under "Decided" below.

## Rules that must always hold
1. When a piece about us is released, everything released about us, read together, fits at least the agreed number of companies in the table.
2. Withdrawing a piece never makes the service forget what it said.
3. Every description and every rounded result in a piece is true of the original.
4. Nothing is published about us unless our own representative approved those very words, and only an editor publishes them.
5. Readers see only published pieces, and never a draft, our name in a piece about us, however it's punctuated, or more of a result than rule 7 allows. Another customer's representative sees no more of us than they do.
6. Nobody but our own representative changes the number that we agreed.
7. A result's slot shows no more significant digits than the draft allows, which is at most three. A result that has no more than that is shown exactly, as 7 is, or 437 with three digits. Any other becomes the range between the nearest two numbers that do, and readers can't tell where in that range it is.
8. Only an editor or our own representative withdraws a piece about us. Only a marketer adds or renames a customer, or writes, revises, previews or deletes a draft. An approval is ended only by a marketer or our own representative, and a story never passes to another customer.
9. No release takes our matches below the agreed number plus our spare. If they're below that already, no release lowers them further. Only a marketer sets the spare.
10. A preview has exactly the description that the marketer chose, or is refused.
11. Every option is true and safe, and has no label with our name in it. For every description that could be chosen, some option is at least as narrow in all three details.
12. A story comes under just those of its preview's labels that, in the table at its release, are shared by every company that its description fits. So the filters never tell those companies apart.
13. The labels that a story came under count as released, for rules 1, 2 and 9.
14. A filtered list is a part of the whole public list, in the same order, and its pages give each of its stories once.
15. A new table changes no filtered list, and no preview's labels.
16. A story comes under no label that wasn't in the preview that our representative approved. One that was released before previews had labels keeps those that it came under.

## Other rules
- One server is one publisher. The admin is trusted: they can give any account any role, including their own. An account has one role at a time, and a customer may have several representatives, any of whom can approve.
- The agreed number is at least 2, and the customer counts as one of the companies that match.
- A label fits every company that lists exactly that text under the same heading, at any level. So one that's spelled two ways is counted as two smaller groups.
- Size bands begin only at 1, 10, 50, 100, 250, 500, 1,000, 2,500, 5,000, 10,000, 25,000, 50,000 or 100,000 staff, and end just below one of those or not at all.
- The most informative description is the one that fills the most slots, and then fits the fewest companies when read alone. A tie goes to the narrowest industry, then region, then band. Between bands, that's the one that spans the fewest of the numbers above, and then the lower.
- A label that a customer's row lists twice is as narrow as its first place.
- The spare is shown beside a preview's agreed number too. For a released story it's as it stood at the release, and 0 if that was before there were spares.
- A choice is judged once the story is found to be unreleased and its customer to be in the table, and before the story is searched for the customer's name. A chosen label that has the name is refused even if the prose around its slot would hide it.
- A `description` of null leaves the pick to the service, and `{}` chooses to disclose nothing. A body that's malformed gets an ordinary 400, without the code `bad_description`. That covers an unknown field, a band with no `min`, and a label that no table could hold.
- A slot that can't be filled safely, or that the marketer's choice leaves out, reads "an undisclosed industry", "an undisclosed region" or "an undisclosed number of staff".
- A result has up to four decimal places, and is at most a trillion either side of 0. Results' names, and results that have no slot, aren't published.
- A story is neither previewed nor published if it has the customer's whole name, present or former, as whole words. That includes words that come from a slot. The words on either side of a slot aren't neighbors, and nor are the title's last word and the body's first. At a preview, a name in the prose counts even if it touches a slot.
- A word may begin or end where a letter meets a digit, or beside a Chinese, Japanese, Korean, Thai, Lao, Khmer or Burmese letter. That goes for the name as well as the story, so "3M" is also found as "3 M".
- A sign is any character but a space, an ordinary letter or digit, or an accent or vowel mark. So the raised and lowered ones are signs, and "O₂" is also found as "O", but the Japanese ー and 々 are letters. A name that has nothing but signs is found only as the letters that they stand for.
- Revising a draft or making a new preview ends its approval. A representative sees a story, with its draft, only while it has a preview.
- An approval counts only while its giver represents the customer. The story still shows as approved, but publishing it is refused. Another piece's release doesn't end an approval, though it may leave too few matches.
- A story's labels go by its own description, and not by those of the stories that it links to.
- A `from` that came from a list with other filters gives the first page.
- A withdrawn story can't be published again or deleted, and a customer can't be deleted.
- A table is refused if two rows share an id or a name, or if a customer's present or former name is under another id. Ids are compared exactly. Names are compared ignoring case, Unicode form, invisible characters and the amount of space between words, but not punctuation. A new name under a customer's id renames it.
- While a customer is missing from the table, nothing about it is previewed or published.
- If a customer has outgrown what an earlier piece said, that still counts as known, and later pieces have to be true of the customer as it is now.

### Decided
The owner has accepted each of these, with the limit that it describes.
- **The public links are complete.** A story links to every other one about its customer, so a reader also learns that unlinked stories are about different customers. Take two Norwegian companies and a Swedish one, each with an agreed number of 2. Unlinked stories that say "Norway", "Norway" and "the Nordics" each fit enough companies, but the third can only be the Swede's. Customers are counted one at a time, so this isn't defended against.
- **Every piece about one customer counts as linked to every other,** since a reader may connect them whether or not we do.
- **Results are rounded, but not counted.** The table has no results to compare them with. Only industry, region and size have to match enough companies.
- **The words around the slots are left to the representative and the editor.** The promise is about structured details, and prose can still give a customer away.
- **A marketer enters the agreed number along with the customer.** From then on only that customer's representatives can change it, and they see it beside each preview.
- **Published pieces stay up if a new table leaves them matching fewer than the agreed number.** The promise is made "at release". Nothing more about that customer is released while it lasts.
- **The choice of description isn't hidden.** Someone who has the table and knows how the service picks, or which options it lists, may rule out companies that would have been described differently. That can leave just one: with the three companies above and a draft with just a region, the service picks "the Nordics" only for the Swedish one. This isn't defended against.
- **A customer's row isn't secret from the counts.** Another customer's descriptions, and the labels and numbers of matches that its representative sees, come from the whole table, which includes our row. They don't say which rows were counted, or which are customers, so this is allowed under rule 5.
- **A story may name a company that it isn't about.** Only its own customer's name is searched for. A story about one customer can name another, whose representative isn't asked, or rule out a company that was counted as a match.
- **A story's id shows when its draft was first saved,** and it's public once the story is published. Someone who knows when a company was interviewed could use that.
- **A former name stays reserved for good.** If another company takes a name that a customer once had, even by a typing error, every table that lists it under that name is refused.
- **No story comes under a label that says more than its description.** So one with no slots comes under only the labels that the whole table shares, and "insurance" doesn't come under "finance" if one of the insurers isn't listed there.
- **A label that a story came under counts for good, as it was spelled.** If a table that drops or respells it leaves too few matches, staff can find it in `known_labels` and put it back.
- **A story comes under a label that has its customer's name,** if every company that its description fits has that label. Leaving it out would single the customer out.
- **A reader who has two tables may narrow a customer down.** Two linked stories can each fit enough companies in the table at their release, while only the customer fits in both tables.
- **Other spellings of a name aren't caught,** such as "Smith and Sons" for "Smith & Sons", Greek capitals without their accents, or Arabic and Hebrew with vowel marks added.
- **Markup isn't understood.** `<b>Fjord</b> Mutual`, `Fjord&nbsp;Mutual` and `Fjord%20Mutual` don't count as "Fjord Mutual".
- **Nobody can overrule the name check.** A customer named "If" can't have the word "if" in a story.
- **A story stays up if its customer later takes a name that's in it,** and nobody is warned.
- **One company can count twice,** if a table lists it as both "Fjord Mutual AS" and "Fjord Mutual A.S.".
- **A customer whose id and name both change starts afresh.** It can't be recognized, so nothing is known about it, and its stories aren't linked to the earlier ones.
- **A table can give a customer's id to another company.** That's taken for a new name, with no warning.
- **A second approval replaces the first.** If the second representative then loses the role, the story has to be approved again.
- **Nobody else can remove an admin, and no password can be changed.**
