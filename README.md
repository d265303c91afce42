# Customer Stories Kept Anonymous

Calling a customer "a Norwegian insurer with nine hundred staff" may name it as surely as its logo would. This HTTP service publishes business case studies under descriptions that are broad enough to protect the customer, even when several pieces are read together.

A marketer supplies a table of comparable companies, and drafts a story with slots for the customer's industry, region, size and results. The service fills them with the most informative description that still fits an agreed number of companies, along with everything that was ever released about that customer. The customer's representative approves the preview, and an editor publishes it.

## Publishing a first story

Build the server and start it:

    stet build
    ADMIN_NAME=admin ADMIN_PASSWORD='a long password' tmp/main

It listens on 127.0.0.1:8080 and keeps its data in data/. You can change those with HOST, PORT and DATA.

While it runs for the first time, paste this into another terminal. It needs curl and jq.

```sh
url=http://127.0.0.1:8080
ask() { curl -sS -X "$2" "$url$3" -H "Authorization: Bearer $1" -H 'Content-Type: application/json' -d "$4"; }
send() { ask "$@" | jq 'select(.error)'; }  # This prints only a refusal.
enter() { curl -sS "$url/$1" -d "name=$2&password=a+long+password" | jq -r .token; }
appoint() { send $admin PUT /people/$(ask $1 GET /me | jq -r .id)/role '{"role": '"$2"'}'; }

# The admin appoints a marketer and an editor.
admin=$(enter login admin) mia=$(enter join mia) edda=$(enter join edda) rita=$(enter join rita)
appoint $mia '"marketer"'
appoint $edda '"editor"'

# The marketer supplies the table and adds a customer, which gets a representative.
send $mia PUT /companies '{"companies": [
  {"id": "fjord", "name": "Fjord Mutual", "industry": ["insurance", "finance"], "region": ["Norway", "the Nordics"], "staff": 900},
  {"id": "birch", "name": "Birch Life", "industry": ["insurance", "finance"], "region": ["Sweden", "the Nordics"], "staff": 700},
  {"id": "troll", "name": "Troll Bank", "industry": ["banking", "finance"], "region": ["Norway", "the Nordics"], "staff": 40}]}'
send $mia POST /customers '{"id": "fjord", "minimum_matches": 2}'
appoint $rita '{"representative": "fjord"}'

# The story is drafted, previewed, approved and published, and then anyone can read it.
story=$(ask $mia POST /customers/fjord/stories '{"title": "Faster claims",
  "body": "A firm in {industry}, based in {region} with {size}, cut its costs by {result:costs}%.",
  "results": {"costs": {"value": 43.7}}}' | jq -r .id)
seen=$(ask $mia POST /stories/$story/preview | jq '{preview: .preview.id}')
send $rita POST /stories/$story/approval "$seen"
send $edda POST /stories/$story/publication "$seen"
curl -sS $url/published/$story | jq -r .body
```

It prints the story:

```text
A firm in insurance, based in the Nordics with 500 to 999 staff, cut its costs by 40 to 50%.
```

Only one insurer is Norwegian, so a later piece can't say "Norway", even if this one is withdrawn. For the same reason, readers find this one under `/published?industry=finance&region=the%20Nordics`, but not under `region=Norway`.

## Routes

| Route | Who | What it does |
|-|-|-|
| `POST /join`, `POST /login` | anyone | Takes `name` and `password`, and returns a bearer `token` |
| `GET /me`, `DELETE /me`, `POST /logout` | any account | Shows its id and role, deletes it, or ends the session |
| `GET /people`, `PUT` or `DELETE /people/:id/role` | admin | Lists, gives or takes away roles |
| `PUT /companies` | marketer | Replaces the table |
| `GET /companies` | marketer, editor | Shows the table |
| `POST /customers` | marketer | Makes a company in the table a customer |
| `GET /customers`, `GET /customers/:company` | any role | Lists customers, or shows what's `known` about one, its `known_labels`, and how many companies that `matches` |
| `PUT /customers/:company/minimum` | representative | Changes `minimum_matches`, the agreed number |
| `PUT /customers/:company/spare` | marketer | Changes the `spare`, which starts at 0 and may be up to 20,000 |
| `POST /customers/:company/stories`, `PUT` or `DELETE /stories/:id` | marketer | Writes, revises or deletes an unreleased story |
| `GET /customers/:company/stories`, `GET /stories/:id` | any role | Lists stories, or shows one with its preview |
| `GET /stories/:id/options` | marketer | Lists all the `options`, best first, each with its `description` and `matches` |
| `POST /stories/:id/preview` | marketer | Fills the slots for the representative to see, from the `description` that's sent, or else the first option |
| `POST` or `DELETE /stories/:id/approval` | representative | Approves the `preview` with the given id, or takes that back |
| `POST /stories/:id/publication` | editor | Publishes the `preview` with the given id |
| `DELETE /stories/:id/publication` | editor, representative | Withdraws the story |
| `GET /published`, `GET /published/:id` | anyone | Lists published stories, by `industry` and `region` if those are sent, or shows one and those `linked` to it |
| `GET /healthz` | anyone | Says that the server is up |

A representative reaches only their own customer. Every list but the options comes in pages, and takes a `limit` and a `from`, which is the last page's `next`.

A refusal has an `error` code and a `message`. If publishing gets `too_few_matches`, `uses_spare` or `no_longer_true`, make a new preview and have it approved.

## How it works

NOTES.md has the rules that must always hold, and the finer points that this leaves out.

### The table and the customers

Each company has an `id` that stays the same from one table to the next, such as its registration number. Its `industry` and its `region` each list 1 to 6 true labels, narrowest first, worded as they should be printed. A table can have 20,000 companies, in 32 MiB of JSON.

A marketer makes a company a customer, and enters the number that it has agreed. From then on, only the customer's representatives can change that number, and they see it beside each preview. There can be 10,000 customers, with 500 stories each.

### Drafts

A draft's slots are `{industry}`, `{region}`, `{size}` and `{result:NAME}`. Write `{{` or `}}` for a brace. A draft can have a body of 50,000 bytes, and 100 results.

A result has a `value`, which is published as a range with one significant digit. You can allow up to three with `digits`. A value that has no more digits than that is printed as it is.

### Safe descriptions

A description gives an industry, a region and a band of staff numbers, or leaves some of them out. It's safe if it fits the agreed number of companies and keeps the spare, when it's read along with all that's known. Every piece about a customer counts as known, even a withdrawn one, since a reader may connect them whether or not we link them.

The spare leaves room for the table to change. A description keeps it if it fits that many more companies, or if it rules out no company that still fits what's known. Setting the spare ends no approval.

### Options and choices

A story's options are the true, safe descriptions that use only the draft's slots and the fixed bands, which NOTES.md lists. None has a label with the customer's present or former name in it. The best comes first, and one is left out if an earlier one is at least as narrow in industry, region and size.

A preview uses the first option, unless the marketer sends a choice like this:

    {"description": {"industry": "finance", "region": "Norway", "size": {"min": 500, "max": 999}}}

A choice needn't be among the options, may leave details out, and is for that preview alone. It's refused for the first of these reasons that applies, and the story's preview and approval then stay as they were.

| Code | Reason |
|-|-|
| `bad_description` | A detail has no slot, or the band isn't a fixed one. |
| `not_true` | It isn't true of the customer. |
| `too_few_matches` | It would leave fewer companies than the agreed number. |
| `uses_spare` | It doesn't keep the spare. |
| `names_customer` | A label or the story has the customer's name in it. |

### Labels and filters

Readers find a story under its `labels`, such as `{"industry": ["insurance"], "region": ["the Nordics"]}`. A preview's labels are those that are shared by every company that its description fits, in the table when it's made. They're the labels in the description and, as a rule, the broader ones, but never one that would narrow down who it's about.

When the story is published, it keeps those of its preview's labels that are still shared in that way. They then count in the customer's `matches` for good, even if the story is withdrawn, and the customer shows them all as its `known_labels`.

A filter on the public list is compared exactly, under its own heading. With both filters, a story has to come under both. A filter that's sent twice, or that no table could hold as a label, gets 400. Send the same filters for each page.

### The customer's name

A story is refused with `names_customer` if it has the customer's present or former name in it, whatever its case. Each punctuation mark, sign or invisible character, in the name or the story, may be read as nothing or as a space. A sign such as ₂ or ™ may also be read as what it stands for. The story is refused if any such reading has the name as whole words, so "K.L.P." counts for "KLP", and even "She'll" for "Shell".

A word may also begin or end where a letter meets a digit, as in "TCL2023". A name with any Chinese, Japanese, Korean, Thai, Lao, Khmer or Burmese letter counts whatever touches it.

The words from the slots are searched too, so even an option can be refused at the preview. A slot may make the name together with the prose or another slot, as "A {region} bank" can for "Nordic Bank". So may the service's own words, such as "staff" for a customer of that name.

## What's proved, and what's only tested

### Proved for every route

These are proved for every route and every input, trusting the libraries for storage and sign-in:
- At each release, everything released about that customer, read together, fits at least the agreed number of rows in the table as it is then. That covers the descriptions in its stories, published or withdrawn, and the labels that were saved with them. Reading only some of them leaves no fewer rows.
- No release takes a customer's matches below its agreed number plus its spare, or lowers them if they're below that already.
- A released description is true of the customer's row in that table.
- The labels that are saved with a release are just those of the approved preview's that are shared by every company in that table that its description fits.
- A preview's words are its draft's prose, unchanged but for doubled braces, with each slot filled from the preview's description or from the result that the slot names.
- Nothing is released in which the name check finds the customer's present or former name, and no former name is forgotten. What the check finds is only tested, against a slow model that tries every reading of short texts.
- Only an editor publishes, and only the very preview that the customer's representative approved. A released story can then only be withdrawn, by an editor or that customer's representative.
- Only a marketer changes the table, adds or renames a customer, sets its spare, or writes, revises, previews or deletes a draft. No story passes to another customer.
- Only a marketer or the customer's representative ends an approval. It also stops counting while its giver doesn't have that role.
- A marketer enters a customer's first agreed number, and then only its representative changes it.
- Only the admin gives out roles. They can take any role themselves, so the rules on who may do what trust the admin.

Those proofs are about each change as it's made, so they say nothing of a story that an earlier version released.

### Proved of the functions

These are proved of the functions that do the work. That each route calls the right function, with the right caller and data, and sends what it returns, is only tested.
- The service picks a true, safe description, with no label in which the name check finds the customer's name, unless what's already known fits fewer than the agreed number. The pick fills as many slots as any that a marketer could choose. Of those that fill as many, it fits the fewest companies when read alone. How a tie is settled is only tested.
- A marketer's choice passes its check just when it's true and safe, uses only the draft's slots and the fixed size bands, and has no label in which the name check finds the customer's name. Exactly that description is then proposed for the preview. Telling which slots a draft has, listing the bands, and which refusal a choice gets, are only tested.
- Every option passes that check, and has the right `matches`. For each description that could be chosen, some option is at least as narrow in all three details. Which of two is narrower, the options' order, and that needless ones are left out, are only tested.
- The labels that are proposed for a preview are just those that are shared by every company that its description fits, if it fits any.
- A label is printed as it stands, and the words for a size are true of just the companies in its band. A draft can be filled unless it has a stray brace, an unknown slot or a slot for a missing result.
- A result becomes the range between the nearest numbers, below and above it, that have no more than the allowed digits. So the range holds the value, and doesn't show where in it the value is. It's exact only if the value has no digits to hide. Both ends have the value's sign, and neither is more than twice the other. Printing them is only tested, though for every range that there can be.
- The check for repeated rows refuses a table just when two rows have the same id or the same name. Which spellings count as the same name is only tested.
- A story's public page exists just while it's published, has its approved words, and links to exactly the other published stories about that customer. Each entry in the public list, with any filter, is a published story, with its approved title.
- A change to the table or to a customer's record changes no story's public page and no public list, with or without a filter.
- A representative who looks up or lists customers or stories gets only their own customer's, and never a story that's still a draft.

### Checked or tested

The server checks on every change that the table has each id once, and that the limits on customers and stories are kept.

The rest is only tested, including all of these:
- No reply to a reader, or to another customer's representative, gives away a result's later digits, the customer's name, more of its row than was published, which company a story is about, that a company is a customer, or a story that's waiting or withdrawn. Each is tried on one or two examples, and timing isn't compared.
- The public list is complete and in order. A filter gives just the stories that have its labels, in the whole list's order, once each and in full pages.
- Only a marketer or an editor reads the table.
- `labels` and `known_labels` show the labels that were saved.
- A customer takes the name that a new table gives it, and a table is refused if it has that customer's name under another id. The proofs know a customer only by its id.
- An approval lapses as soon as its giver deletes their account.
- The numbers that are shown beside a preview are the right ones.
- A valid request is accepted, the data survives a crash, and data from earlier versions is read as described below.

## Accepted limits

The owner has accepted each of these.

### What a reader may still work out

Enough matching rows don't prove that nobody can work out who a customer is.

- The promise is about structured details. The words around the slots are left to the representative and the editor, and they can give a customer away, as an exact figure that's typed into them may.
- Results are rounded, but they aren't counted, since the table has none to compare them with.
- A story links to every other one about its customer, so a reader learns that unlinked stories are about different customers. Take two Norwegian companies and a Swedish one, each with an agreed number of 2. Unlinked stories that say "Norway", "Norway" and "the Nordics" each fit enough companies, but the third can only be the Swede's.
- Someone who has the table, and knows how the service picks or which options it lists, may rule out companies that would have been described differently. With those three companies and a draft with just a region, the service picks "the Nordics" only for the Swedish one.
- Two linked stories can each fit enough companies in the table at their release, while only the customer fits in both tables.
- A story's public id shows when its draft was first saved, which could help someone who knows when a company was interviewed.
- A representative sees descriptions, labels and numbers of matches that come from the whole table, which includes other customers' rows. Those don't say which rows were counted, or which are customers.

### The table

- Nothing checks that the table is honest. One company counts twice if it's listed as both "Fjord Mutual AS" and "Fjord Mutual A.S.".
- Published stories stay up if a new table leaves them matching fewer than the agreed number. Nothing more about that customer is released while that lasts.
- A customer whose id and name both change starts afresh. Nothing is known about it, and its stories aren't linked to the earlier ones.
- If a table gives a customer's id to another company, that's taken for a new name, with no warning.
- A former name stays reserved for good, even if it was a typing error. A table that lists another company under it is refused.

### Labels

- No story comes under a label that says more than its description. So one with no slots comes under only the labels that the whole table shares, and "insurance" doesn't come under "finance" if one of the insurers isn't listed there.
- A label counts as it was spelled, so a table that drops or respells one can stop further releases about a customer. Staff can find it in `known_labels`, and put it back.
- A story comes under a label that has its customer's name, if every company that its description fits has that label. Leaving it out would single the customer out.

### The name check

- A space still separates words, so "in a" isn't "INA", "K. L. P." isn't "KLP", and "FjordMutual" isn't "Fjord Mutual".
- A name isn't found inside a longer word or number, such as "Elm" in "Helmets", "TCL" in "TCLX" or "3M" in "13M", unless it has a letter of one of the languages named above.
- A name isn't found if it's shortened, inflected, or written with other accents or vowel marks, or if it has no letters or digits. That leaves out "Smith and Sons" for "Smith & Sons", Greek capitals without their accents, and Arabic or Hebrew with vowel marks added.
- A sign with a combining accent on it isn't read as the accented letter, so Ⓐ with a ring isn't Å.
- Markup isn't understood, so `<b>Fjord</b> Mutual`, `Fjord&nbsp;Mutual` and `Fjord%20Mutual` don't count as "Fjord Mutual".
- A contrived story can be too costly to search, and its request then fails. With 100 names of "a." 90 times and then "b0" to "b99", a 48 KB body of random "a", ".", "-" and spaces got 500 `unsure` at its preview, after 11 seconds.
- Only the story's own customer is searched for. A story can name another company, whose representative isn't asked, or rule out one that was counted as a match.
- Nobody can overrule the check, so a customer named "If" can't have the word "if" in a story.
- A story stays up if its customer later takes a name that's in it, and nobody is warned.

### People

- A second approval replaces the first. If the second representative then loses the role, the story has to be approved again.
- Nobody else can remove an admin, and no password can be changed.

## Looking after the data

The server keeps its data in memory, and saves each change to a journal in its data folder. Once memory is full, new drafts get 507. You can still log in, raise an agreed number, take back an approval, withdraw stories and restart the server.

If the end of the journal is cut off, the server logs that and starts without the changes that were there, even a release or a withdrawal. It refuses to start on worse damage.

Data from every earlier version still opens, but going back to an earlier version takes a backup. A story that an earlier version released keeps the labels that it came under. One from before there were filters has just the labels in its description, and so does an unreleased preview from before previews had labels. A release from before there were spares shows a spare of 0.
