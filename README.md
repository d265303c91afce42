# Customer Stories Kept Anonymous

An HTTP service that publishes business case studies under descriptions that are broad enough to protect the customer, even when several pieces are read together.

A marketer supplies a table of comparable companies and drafts a story with slots. The service fills them with the most informative description that, along with everything ever released about that customer, still fits the agreed number of companies, and any more that the marketer wants to spare. The marketer may choose another that's true and safe. The customer's representative approves the preview, and an editor publishes it.

## Running it

    stet build
    ADMIN_NAME=admin ADMIN_PASSWORD='a long password' tmp/main

It listens on 127.0.0.1:8080 and keeps its data in data/. HOST, PORT and DATA change those. Data from before there were spares, filters or previews' labels still opens, but going back to such a version takes a backup. This takes one story all the way, with curl and jq:

```sh
api() { curl -s -X "$2" "127.0.0.1:8080$3" -H "Authorization: Bearer $1" ${4:+--json "$4"}; }
enter() { curl -s "127.0.0.1:8080/$1" --json '{"name": "'$2'", "password": "a long password"}' | jq -r .token; }
appoint() { api $admin PUT /people/$(api $1 GET /me | jq -r .id)/role '{"role": '"$2"'}'; }
admin=$(enter login admin) mia=$(enter join mia) edda=$(enter join edda) rita=$(enter join rita)
appoint $mia '"marketer"'
appoint $edda '"editor"'

api $mia PUT /companies '{"companies": [
  {"id": "fjord", "name": "Fjord Mutual", "industry": ["insurance", "finance"], "region": ["Norway", "the Nordics"], "staff": 900},
  {"id": "birch", "name": "Birch Life", "industry": ["insurance", "finance"], "region": ["Sweden", "the Nordics"], "staff": 700},
  {"id": "troll", "name": "Troll Bank", "industry": ["banking", "finance"], "region": ["Norway", "the Nordics"], "staff": 40}]}'
api $mia POST /customers '{"id": "fjord", "minimum_matches": 2}'
appoint $rita '{"representative": "fjord"}'

story=$(api $mia POST /customers/fjord/stories '{"title": "Faster claims",
  "body": "A firm in {industry}, based in {region} with {size}, cut its costs by {result:costs}%.",
  "results": {"costs": {"value": 43.7}}}' | jq -r .id)
seen=$(api $mia POST /stories/$story/preview | jq '{preview: .preview.id}')
api $rita POST /stories/$story/approval "$seen"
api $edda POST /stories/$story/publication "$seen"
curl -s 127.0.0.1:8080/published/$story | jq -r .body
```

The last line prints "A firm in insurance, based in the Nordics with 500 to 999 staff, cut its costs by 40 to 50%." A later piece can't say "Norway", even if this one is withdrawn, since only one insurer is Norwegian. For the same reason, readers find this one under `/published?industry=finance&region=the%20Nordics`, but not under `region=Norway`.

## Routes

| Route | Who | What it does |
|-|-|-|
| `POST /join`, `POST /login` | anyone | Takes `name` and `password`, and returns a bearer `token` |
| `GET /me`, `DELETE /me`, `POST /logout` | any account | Shows its id and role, deletes it, or ends the session |
| `GET /people`, `PUT` or `DELETE /people/:id/role` | admin | Lists, gives or takes away roles |
| `PUT /companies` | marketer | Replaces the table |
| `GET /companies` | marketer, editor | Shows the table |
| `POST /customers` | marketer | Makes a company in the table a customer |
| `GET /customers`, `GET /customers/:company` | any role | Lists customers, or shows what's `known` about one, its `known_labels`, and how many companies that `matches` |
| `PUT /customers/:company/minimum` | representative | Changes `minimum_matches`, the agreed number |
| `PUT /customers/:company/spare` | marketer | Changes the `spare`, which starts at 0 and may be up to 20,000 |
| `POST /customers/:company/stories`, `PUT` or `DELETE /stories/:id` | marketer | Writes, revises or deletes an unreleased story |
| `GET /customers/:company/stories`, `GET /stories/:id` | any role | Lists stories, or shows one with its preview |
| `GET /stories/:id/options` | marketer | Lists all the `options`, best first, each with its `description` and `matches` |
| `POST /stories/:id/preview` | marketer | Fills the slots for the representative to see, from the `description` that's sent, or else the first option |
| `POST` or `DELETE /stories/:id/approval` | representative | Approves the `preview` with the given id, or takes that back |
| `POST /stories/:id/publication` | editor | Publishes the `preview` with the given id |
| `DELETE /stories/:id/publication` | editor, representative | Withdraws the story |
| `GET /published`, `GET /published/:id` | anyone | Lists published stories, by `industry` and `region` if those are sent, or shows one and those `linked` to it |
| `GET /healthz` | anyone | Says that the server is up |

A representative reaches only their own customer. Lists other than the options take `limit`, and `from`, which is the last page's `next`. A refusal has an `error` code, such as `too_few_matches`, `uses_spare`, `no_longer_true` or `not_approved`, and a `message`. If publishing gets one of the first three, make a new preview and have it approved.

- **A company** has an `id` that stays the same from one table to the next, such as its registration number. Its `industry` and `region` each list 1 to 6 true labels, narrowest first, worded as they should be printed.
- **A draft's slots** are `{industry}`, `{region}`, `{size}` and `{result:NAME}`. Write `{{` or `}}` for a brace.
- **A description is safe** if, along with all that's known, it fits the agreed number of companies and keeps the spare. It keeps the spare if it fits that many more, or rules out no company that still fits what's known. A spare leaves room for the table to change, and setting it ends no approval.
- **The options** are the true, safe descriptions that use only the draft's slots and the fixed bands, which NOTES.md lists, and that have no label with the customer's present or former name in it. One is left out if an earlier one is at least as narrow in industry, region and size. An option can still get `names_customer` at the preview, if a slot makes the name together with the prose or another slot, as "A {region} bank" can for "Nordic Bank". So can the service's own words, such as "staff" for a customer of that name.
- **A choice** is sent as `{"description": {"industry": "finance", "region": "Norway", "size": {"min": 500, "max": 999}}}`. It needn't be among the options, may leave details out, and is for that preview alone. It's refused for the first of these: `bad_description` if a detail has no slot or the band isn't a fixed one, `not_true`, `too_few_matches`, `uses_spare` and `names_customer`. The story's preview and approval then stay as they were.
- **A preview's `labels`,** as in `{"industry": ["insurance"], "region": ["the Nordics"]}`, are the industries and regions that are shared by every company that its description fits, in the table when it's made. That's the labels in the description and, as a rule, the broader ones, but never one that would narrow down who it's about. A new table doesn't change them. An unreleased preview from before there were `labels` has just those in its description.
- **A story comes under** those of its preview's labels that are still shared in that way when it's published, and its `labels` then shows just those. That includes a label with the customer's name in it, since leaving it out would single the customer out. A story that an earlier version released keeps its labels, which are just those in its description if that was before there were filters.
- **A customer's `known_labels`** are all that its stories came under, withdrawn ones included, in the same form as `labels`. They count in its `matches` for good. So a table that drops or respells one can stop further releases about that customer, until the label is put back.
- **A filter** is compared exactly, under its own heading. With both, a story has to come under both. One that's sent twice, or that no table could hold as a label, gets 400. Send the same filters for each page.
- **The customer's name** gets a story refused with `names_customer`, whatever its case. Each punctuation mark, sign or invisible character, in the name or the story, may be read as nothing or as a space, and a sign such as ₂ or ™ also as what it stands for. It's refused if any such reading has the name as whole words. So "K.L.P." counts for "KLP", and even "She'll" for "Shell". A word may also begin or end where a letter meets a digit, as in "TCL2023". A name with any Chinese, Japanese, Korean, Thai, Lao, Khmer or Burmese letter counts whatever touches it.
- **The name check has limits.** A space still separates words, so "in a" isn't "INA", "K. L. P." isn't "KLP", and "FjordMutual" isn't "Fjord Mutual". A name with none of those languages' letters isn't found inside a longer word or number, such as "Elm" in "Helmets", "TCL" in "TCLX" or "3M" in "13M". No name is found if it's shortened, inflected, or written with other accents or vowel marks, or if it has no letters or digits.
- **A result** has a `value`, and becomes a range with one significant digit, or with `digits` of them, up to 3. One that has no more digits than that is printed as it is.
- **The limits** are 20,000 companies in 32 MiB of JSON, 10,000 customers, 500 stories for each, and 50,000 bytes and 100 results in a draft.

## What's proved, and what isn't

These are proved for every route and every input, trusting the libraries for storage and sign-in:
- At each release, everything released about that customer, read together, fits at least the agreed number of rows in the table as it is then. That covers the descriptions in its stories, published or withdrawn, and the labels that were saved with them. Reading only some of them leaves no fewer rows.
- No release takes a customer's matches below its agreed number plus its spare, or lowers them if they're below that already.
- A released description is true of the customer's row in that table.
- The labels that are saved with a release are just those of the approved preview's that are shared by every company in that table that its description fits.
- A preview's words are its draft's prose, unchanged but for doubled braces, with each slot filled from the preview's description or from the result that the slot names.
- Nothing is released in which the name check finds the customer's present or former name, and no former name is forgotten. What the check finds is only tested, against a slow model that tries every reading of short texts.
- Only an editor publishes, and only the very preview that the customer's representative approved. A released story can then only be withdrawn, by an editor or that customer's representative.
- Only a marketer changes the table, adds or renames a customer, sets its spare, or writes, revises, previews or deletes a draft. No story passes to another customer.
- Only a marketer or the customer's representative ends an approval. It also stops counting while its giver doesn't have that role.
- A marketer enters a customer's first agreed number, and then only its representative changes it.
- Only the admin gives out roles. They can take any role themselves, so the rules on who may do what trust the admin.

Those are about each change as it's made, so they say nothing of a story that an earlier version released.

The next ones are proved of the functions that do the work. That each route calls the right function, with the right caller and data, and sends what it returns, is only tested.
- The service picks a true, safe description, with no label in which the name check finds the customer's name, unless what's already known fits fewer than the agreed number. The pick fills as many slots as any that a marketer could choose. Of those that fill as many, it fits the fewest companies when read alone. How a tie is settled is only tested.
- A marketer's choice passes its check just when it's true and safe, uses only the draft's slots and the fixed size bands, and has no label in which the name check finds the customer's name. Exactly that description is then proposed for the preview. Telling which slots a draft has, listing the bands, and which refusal a choice gets, are only tested.
- Every option passes that check, and has the right `matches`. For each description that could be chosen, some option is at least as narrow in all three details. Which of two is narrower, the options' order, and that needless ones are left out, are only tested.
- The labels that are proposed for a preview are just those that are shared by every company that its description fits, if it fits any.
- A label is printed as it stands, and the words for a size are true of just the companies in its band. A draft can be filled unless it has a stray brace, an unknown slot or a slot for a missing result.
- A result becomes the range between the nearest numbers, below and above it, that have no more than the allowed digits. So the range holds the value, and doesn't show where in it the value is. It's exact only if the value has no digits to hide. Both ends have the value's sign, and neither is more than twice the other. Printing them is only tested, though for every range that there can be.
- The check for repeated rows refuses a table just when two rows have the same id or the same name. Which spellings count as the same name is only tested.
- A story's public page exists just while it's published, has its approved words, and links to exactly the other published stories about that customer. Each entry in the public list, with any filter, is a published story, with its approved title.
- A change to the table or to a customer's record changes no story's public page and no public list, with or without a filter.
- A representative who looks up or lists customers or stories gets only their own customer's, and never a story that's still a draft.

It's checked on every change that the table has each id once, and that the limits on customers and stories are kept.

The rest is only tested. That includes:
- That no reply to a reader, or to another customer's representative, gives away a result's later digits, the customer's name, more of its row than was published, which company a story is about, that a company is a customer, or a story that's waiting or withdrawn. Each is tried on one or two examples, and timing isn't compared.
- That the public list is complete and in order, and who may read the table.
- That `labels` and `known_labels` show the labels that were saved, and that data from before previews had labels is read as described above.
- That a filter gives just the stories that have its labels, in the whole list's order, once each and in full pages.
- That a customer takes the name that a new table gives it, and that a table is refused if it has that customer's name under another id. The proofs know a customer only by its id, so one whose id and name both change starts with nothing known.
- That an approval lapses as soon as its giver deletes their account, and that the numbers shown beside a preview are the right ones.
- That a valid request is accepted, and that the data survives a crash.

Enough matching rows don't prove that nobody can work out who a customer is. A reader may narrow them down by comparing two tables, by seeing which stories aren't linked, or by knowing how the service picks. Nothing checks that the table is honest, or what the prose gives away, such as an exact figure that's typed into it. NOTES.md has the limits that the owner has accepted.
