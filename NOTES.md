# Notes

README.md says how the service works, and lists the limits that the owner has accepted.

## Rules that must always hold
1. When a piece about us is released, everything that was ever released about us, read together, fits at least the agreed number of companies in the table. That includes withdrawn pieces, and the labels that each piece came under.
2. No release takes our matches, counted as in rule 1, below the agreed number plus our spare. If they're below that already, no release lowers them further.
3. Every description and every rounded result in a piece is true of the original.
4. Nothing is published about us unless our own representative approved those very words, and only an editor publishes them.
5. Readers see only published pieces, and never a draft, or our name in a piece about us, however it's punctuated. Another customer's representative sees no more of us than they do.
6. Readers see no more of a result than the significant digits that the draft allows, which is at most three. A result that has no more than that is shown exactly, as 7 is, or 437 with three digits. Any other becomes the range between the nearest two numbers that do, and readers can't tell where in that range it is.
7. Only our own representative changes the number that we agreed. Only they or an editor withdraws a piece about us, and only they or a marketer ends an approval. Only a marketer adds or renames a customer, sets its spare, or writes, revises, previews or deletes a draft. A story never passes to another customer.
8. A preview has exactly the description that the marketer chose, or is refused.
9. Every option is true and safe, and has no label with our name in it. For every description that could be chosen, some option is at least as narrow in all three details.
10. A story is released under just those labels of the preview that our representative approved which, in the table at its release, are shared by every company that its description fits. So the filters never tell those companies apart.
11. A filtered list is a part of the whole public list, in the same order, and its pages give each of its stories once.
12. A new table changes no filtered list, and no preview's labels.

## Other rules
- One server is one publisher. An account has one role at a time, and a customer may have several representatives, any of whom can approve.
- The agreed number is at least 2, and the customer counts as one of the companies that match.
- A label fits every company that lists exactly that text under the same heading, at any level. So one that's spelled two ways is counted as two smaller groups.
- Size bands begin only at 1, 10, 50, 100, 250, 500, 1,000, 2,500, 5,000, 10,000, 25,000, 50,000 or 100,000 staff, and end just below one of those or not at all.
- The most informative description is the one that fills the most slots, and then fits the fewest companies when read alone. A tie goes to the narrowest industry, then region, then band. Between bands, that's the one that spans the fewest of the numbers above, and then the lower.
- A label that a customer's row lists twice is as narrow as its first place.
- The spare is shown beside a preview's agreed number too. For a released story it's as it stood at the release.
- A choice is judged once the story is found to be unreleased and its customer to be in the table, and before the story is searched for the customer's name. A chosen label that has the name is refused even if the prose around its slot would hide it.
- A `description` of null leaves the pick to the service, and `{}` chooses to disclose nothing. A body that's malformed gets an ordinary 400, without the code `bad_description`. That covers an unknown field, a band with no `min`, and a label that no table could hold.
- A slot that can't be filled safely, or that the marketer's choice leaves out, reads "an undisclosed industry", "an undisclosed region" or "an undisclosed number of staff".
- A result has up to four decimal places, and is at most a trillion either side of 0. Results' names, and results that have no slot, aren't published.
- A story is searched for the customer's name at its preview, and again when it's published. The words on either side of a slot aren't neighbors, and nor are the title's last word and the body's first. At a preview, a name in the prose counts even if it touches a slot.
- A word may begin or end beside a Chinese, Japanese, Korean, Thai, Lao, Khmer or Burmese letter, as it may between a letter and a digit. Both go for the name as well as the story, so "3M" is also found as "3 M".
- A sign is any character but a space, an ordinary letter or digit, or an accent or vowel mark. So the raised and lowered ones are signs, and "O₂" is also found as "O", but the Japanese ー and 々 are letters. A name that has nothing but signs is found only as the letters that they stand for.
- Revising a draft or making a new preview ends its approval. A representative sees a story, with its draft, only while it has a preview.
- If an approval's giver no longer represents the customer, the story still shows as approved, but publishing it gets `not_approved`. Another piece's release doesn't end an approval, though it may leave too few matches.
- A story's labels go by its own description, and not by those of the stories that it links to.
- A `from` that came from a list with other filters gives the first page.
- A withdrawn story can't be published again or deleted, and a customer can't be deleted.
- A table can't have an id or a name twice. Ids are compared exactly. Names are compared ignoring case, Unicode form, invisible characters and the amount of space between words, but not punctuation.
- While a customer is missing from the table, nothing about it is previewed or published.
- If a customer has outgrown what an earlier piece said, that still counts as known, and later pieces have to be true of the customer as it is now.
