# Reviews
The four bugs below have since been fixed, and the owner's answers to the questions are in NOTES.md.

## 2027-01-09, at b372253
Two bugs, both in the search for the customer's name. None was found in the counting, the rounding, the roles or the filters.

### Bugs
Each starts with a table of two companies, `a` and `b`, both in "insurance" and "Nordic" with 100 staff. `a` is a customer with an agreed number of 2, and has the name that's given.

**1. A story is published with the customer's whole name in it, if the name is punctuated differently inside a word.**
- Input: `a` is named "Banco Sol SA". Draft the body "Banco Sol S.A. cut its costs.", then preview, approve and publish it.
- Right answer: 409 `names_customer` at the preview, as "Banco Sol SA cut its costs." gets. Rule 5 keeps the name from readers, and NOTES.md says that punctuation, invisible characters and signs make no difference. This name isn't shortened, inflected, run together or without its accents.
- What happened: every step got 200, and `GET /published/:id` gave anyone that body.
- These were published too, with the table's name first:
  - "KLP" as "K.L.P.", "Kings Marine" as "King's Marine", and "Cooperative Trust" as "Co-operative Trust".
  - "Fjord Mutual A/S" as "Fjord Mutual AS", and "Banco Sol S.A." as "Banco Sol SA". NOTES.md's "run together" may be meant to excuse these two.
  - Rarer: "Elm Life" as `El\u00adm\u200bLife`, though either invisible character alone is caught, and "O₂ Life" as "O2 Life™".

**2. A story that doesn't have the customer's name is refused for having it.** This is minor, since the marketer can reword it, but the refusal doesn't say where the name is supposed to be.
- Input: `a` is named "First Bank". Preview the body "It was the first {region} bank to go paperless."
- Right answer: a preview that reads "It was the first Nordic bank to go paperless." The name is in neither the draft nor those words, and the same sentence is published if "Nordic" is typed in place of the slot.
- What happened: 409 `names_customer`, "the story has the customer's name in it".
- The title "Customers come first" with the body "Bank staff saved time" gets the same refusal.

### For the owner to decide
Each of these was seen, and could hurt a customer or hold up the staff. The first two are NOTES.md's open questions.
- **Should a respelled label stop a customer's releases, when no story printed it?** A story with no slots was published while every row had "the Nordics". The next table said "Nordics". The customer then had `known: [{}]` and `matches: 0`, and even a story with no slots got `too_few_matches`. No reply says which label to put back.
- **Should a story come under all of its customer's labels, as the ticket asks?** One about the only Norwegian insurer, worded "insurance, the Nordics", isn't under `region=Norway`. Listing it there would name the customer, so I'd keep this.
- **Should a reader who has two tables be defended against?** `a` and `b` were the Norwegian rows of one table, and `a` and `c` of the next. A story that said "Norway" was published under each, with 2 matches. The two are linked, and only `a` fits both. The spec's "in the table at release" allows it.
- **Should more spellings of a name be caught?** "Smith & Sons" was published as "Smith and Sons", "Εθνική Ζωή" in its usual capitals as "ΕΘΝΙΚΗ ΖΩΗ", "O'Brien Life" with U+02BC for its apostrophe, and Arabic and Hebrew names with their vowel marks added.
- **Should a label be searched for the customer's name?** Fjord Mutual and a sister company had the industries "insurance" and "Fjord Mutual". A story that said only "insurance" came under `industry=Fjord%20Mutual`.
- **Should one company be able to count twice?** A table with both "Fjord Mutual AS" and "Fjord Mutual A.S." was accepted, and those two rows alone met an agreed number of 2.
- **Should a customer be able to start afresh?** After a story said its industry, a table gave it a new id and added "ASA" to its name. As a new customer, it then released its region, and the two details together fit one company. The stories weren't linked.
- **Should a story stay up once it has the customer's name?** One about "Project Polaris" did, with no warning, when the customer was renamed "Polaris".

The limits under "Decided" in NOTES.md are already accepted. Those that I tried are as it describes: the pick and the links can single a customer out, a story stays up with one match after a new table, prose can give an exact figure or name another company, and a mistyped name stays reserved.

### What was tried
All of it was on the built server.
- About 3,000 random steps beside a separate model, with new tables, spares, agreed numbers, choices, withdrawals and restarts. The options, refusals, matches and 350 paged lists agreed with it. Labels included NULs, `&`, "null" and two Unicode forms of one letter.
- Paging through 600 stories, of which 148 shared a millisecond with an earlier one, and cursors from other filters.
- The routes for roles, the table, customers and stories as a stranger, an account with no role and another customer's representative. A representative's cursors, among 10,000 customers and 500 drafts, gave nothing away.
- 60 races between two stories that are only safe apart, repeats with an idempotency key, a kill during writes, and data from before spares and filters.
- Results at the edges, malformed drafts and choices, and about 30 spellings of names.
- 20,000 companies and the longest drafts in Chinese, Cyrillic and Thai, with 10,000 customers renamed 15 times in the first two. The slowest request that was timed took 0.6 s.

## 2027-01-09, a second review, at 24d48b7
Two more bugs, and both involve the customer's name. The code hasn't changed since the first review, so its two are still open.

### Bugs
Each starts with a table of two companies, `a` and `b`, with the same labels and 100 staff. `a` is a customer with an agreed number of 2, and has the name that's given.

**1. A Japanese, Chinese, Korean or Thai story is published with the customer's exact name in it, if a Latin letter at the name's edge touches a number.**
- Input: `a` is named "日本IBM". Draft the body "日本IBM2024年度の費用を削減した。", then preview, approve and publish it.
- Right answer: 409 `names_customer` at the preview, as the same body gets with a space before "2024". Rule 5 keeps the name from readers, and NOTES.md says that in these languages "the name counts wherever it appears, even inside a longer word". Japanese and Chinese need no space before a year, so this is ordinary text, and "山川保険2024年度" is caught for "山川保険".
- What happened: every step got 200, and `GET /published/:id` gave anyone that body.
- These were published too: "万科A2023年的成本下降了。" for "万科A", "TCL2023年的成本下降了。" for "TCL", "삼성SDS2024년 실적" for "삼성SDS", "บริษัทABC2567" for "บริษัท ABC", and "2024NTTドコモ" for "NTTドコモ".

**2. If a customer is named after its town, the only option can't be chosen, and the service picks no description though one would do.** Nothing leaks, but the marketer has to guess the way out.
- Input: `a` is named "Zurich", and both rows have the region `["Zurich", "Switzerland"]`. Draft the body "An insurer in {region} cut its costs.", list its options, and preview it.
- Right answer: the option `{"region": "Switzerland"}`, and a preview that reads "An insurer in Switzerland cut its costs." SPEC.md says that the service finds a description that fits, and README.md says "Every option could be chosen". That one is true and safe, and is published if it's chosen by hand.
- What happened: the only option was `{"region": "Zurich"}`. Choosing it got 409 `names_customer`, "the story has the customer's name in it", and so did a preview with no choice. The draft doesn't have the name, and no reply says that a label does.

### For the owner to decide
Each of these was seen, and isn't in the first review.
- **Should a story come under a label that its description was chosen to hide?** The representative approved "A firm in the Nordics." while the table had a Swedish row. The next table dropped that row, and the story was then published under `region=Norway`. With only Norwegian insurers in the table, "an undisclosed industry, an undisclosed region" came under `industry=insurance&region=Norway`. Rule 12 allows both, and enough rows still match. But a reader who hasn't got the table learns something new, and the representative is never shown those labels.
- **Should there be a way to remove an admin, or to change a password?** Restarting with a new `ADMIN_PASSWORD` left the old one in force. A second admin's `DELETE /people/:id/role` on the first got 204, but the first could still make themselves a customer's representative. Only whoever has an admin's account can delete it.
- **Should a table be able to give a customer's id to another company?** One left out Fjord Mutual and listed Troll Bank under its id. That was taken for a new name, with no warning, and Fjord's representative then approved a story about that customer, which was published. A table with Fjord Mutual under another id got `customer_moved`. Ids that are row numbers could do this.
- **Should a second approval replace the first?** Two representatives approved one preview, and the second was then moved to another customer. Publishing got `not_approved`, though the first still had the role and had taken nothing back. It went through once the second was given the role again.
- **Should staff be able to overrule the name check?** A customer named "If" can't have the word "if" in a story, and "A+" can't have "a". For "1&1", a result that was printed as "1.1 to 1.2" got `names_customer`.
- **Will a body ever have markup?** For "Fjord Mutual", these were published: `<b>Fjord</b> Mutual`, `Fjord&nbsp;Mutual`, and a link that ended in `Fjord%20Mutual.pdf`.

### What was tried
All of it was on the built server, and only the above went wrong.
- Accounts: names that resemble the admin's, an admin who leaves, a stranger who takes the admin's name before a restart, and a repeat with an idempotency key after a change of role.
- 300 races between publishing and taking back the approval, revising, deleting, previewing again or raising the agreed number. One side always came wholly first.
- Full memory, with 295 of the longest stories. New drafts got 507, but logging in, raising the agreed number, taking back an approval, restarting and withdrawing them all still worked.
- Two servers on one folder, a linked folder, and a journal that was cut, changed or missing. The server refused the worse damage. With just the journal's end cut off, it logged that and started without those changes, even a release or a withdrawal.
- On 20,000 companies: 100 lists of options, previews, approvals or publications at once, 12 tables at once, and 30 tables in a row before a kill. All got 200, and no batch took over 7 s. Stalled uploads from an account with no role held nobody up.
- Text that grows when it's normalized, long runs of accents, 100 former names, 30 MB of invalid rows, and 200 of the longest titles on one page.
- About 45 more names in context, 20 odd query strings, odd encodings of choices and results, and README.md's example as it's written.
