# Reviews

## 2027-01-09, at b372253
Two bugs, both in the search for the customer's name. None was found in the counting, the rounding, the roles or the filters.

### Bugs
Each starts with a table of two companies, `a` and `b`, both in "insurance" and "Nordic" with 100 staff. `a` is a customer with an agreed number of 2, and has the name that's given.

**1. A story is published with the customer's whole name in it, if the name is punctuated differently inside a word.**
- Input: `a` is named "Banco Sol SA". Draft the body "Banco Sol S.A. cut its costs.", then preview, approve and publish it.
- Right answer: 409 `names_customer` at the preview, as "Banco Sol SA cut its costs." gets. Rule 5 keeps the name from readers, and NOTES.md says that punctuation, invisible characters and signs make no difference. This name isn't shortened, inflected, run together or without its accents.
- What happened: every step got 200, and `GET /published/:id` gave anyone that body.
- These were published too, with the table's name first:
  - "KLP" as "K.L.P.", "Kings Marine" as "King's Marine", and "Cooperative Trust" as "Co-operative Trust".
  - "Fjord Mutual A/S" as "Fjord Mutual AS", and "Banco Sol S.A." as "Banco Sol SA". NOTES.md's "run together" may be meant to excuse these two.
  - Rarer: "Elm Life" as `El\u00adm\u200bLife`, though either invisible character alone is caught, and "O₂ Life" as "O2 Life™".

**2. A story that doesn't have the customer's name is refused for having it.** This is minor, since the marketer can reword it, but the refusal doesn't say where the name is supposed to be.
- Input: `a` is named "First Bank". Preview the body "It was the first {region} bank to go paperless."
- Right answer: a preview that reads "It was the first Nordic bank to go paperless." The name is in neither the draft nor those words, and the same sentence is published if "Nordic" is typed in place of the slot.
- What happened: 409 `names_customer`, "the story has the customer's name in it".
- The title "Customers come first" with the body "Bank staff saved time" gets the same refusal.

### For the owner to decide
Each of these was seen, and could hurt a customer or hold up the staff. The first two are NOTES.md's open questions.
- **Should a respelled label stop a customer's releases, when no story printed it?** A story with no slots was published while every row had "the Nordics". The next table said "Nordics". The customer then had `known: [{}]` and `matches: 0`, and even a story with no slots got `too_few_matches`. No reply says which label to put back.
- **Should a story come under all of its customer's labels, as the ticket asks?** One about the only Norwegian insurer, worded "insurance, the Nordics", isn't under `region=Norway`. Listing it there would name the customer, so I'd keep this.
- **Should a reader who has two tables be defended against?** `a` and `b` were the Norwegian rows of one table, and `a` and `c` of the next. A story that said "Norway" was published under each, with 2 matches. The two are linked, and only `a` fits both. The spec's "in the table at release" allows it.
- **Should more spellings of a name be caught?** "Smith & Sons" was published as "Smith and Sons", "Εθνική Ζωή" in its usual capitals as "ΕΘΝΙΚΗ ΖΩΗ", "O'Brien Life" with U+02BC for its apostrophe, and Arabic and Hebrew names with their vowel marks added.
- **Should a label be searched for the customer's name?** Fjord Mutual and a sister company had the industries "insurance" and "Fjord Mutual". A story that said only "insurance" came under `industry=Fjord%20Mutual`.
- **Should one company be able to count twice?** A table with both "Fjord Mutual AS" and "Fjord Mutual A.S." was accepted, and those two rows alone met an agreed number of 2.
- **Should a customer be able to start afresh?** After a story said its industry, a table gave it a new id and added "ASA" to its name. As a new customer, it then released its region, and the two details together fit one company. The stories weren't linked.
- **Should a story stay up once it has the customer's name?** One about "Project Polaris" did, with no warning, when the customer was renamed "Polaris".

The limits under "Decided" in NOTES.md are already accepted. Those that I tried are as it describes: the pick and the links can single a customer out, a story stays up with one match after a new table, prose can give an exact figure or name another company, and a mistyped name stays reserved.

### What was tried
All of it was on the built server.
- About 3,000 random steps beside a separate model, with new tables, spares, agreed numbers, choices, withdrawals and restarts. The options, refusals, matches and 350 paged lists agreed with it. Labels included NULs, `&`, "null" and two Unicode forms of one letter.
- Paging through 600 stories, of which 148 shared a millisecond with an earlier one, and cursors from other filters.
- The routes for roles, the table, customers and stories as a stranger, an account with no role and another customer's representative. A representative's cursors, among 10,000 customers and 500 drafts, gave nothing away.
- 60 races between two stories that are only safe apart, repeats with an idempotency key, a kill during writes, and data from before spares and filters.
- Results at the edges, malformed drafts and choices, and about 30 spellings of names.
- 20,000 companies and the longest drafts in Chinese, Cyrillic and Thai, with 10,000 customers renamed 15 times in the first two. The slowest request that was timed took 0.6 s.
