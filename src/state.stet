// The stored data, and the rules that every change has to follow. The tables are private, so a
// handler gets its rows from access.stet.
part access

import error
import json { Json }
import server/http
import server/saved_state { Tx }
import server/store
import ./companies { Company, CompanyId }
import ./customers { Customer }
import ./descriptions { Description, count_matches }
import ./filters { Filter, filters_for }
import ./paging { Paging }
import ./stories { Approval, Article, Headline, Release, Story }

// The admin's level in server/members. It's apart from `Role`, and only lets them hand roles out.
pub const admin_level = 1

// An account has one role at a time.
pub type Role = marketer | editor | representative(CompanyId)
pub Role is Json

pub data StoryIndexes {
  customer: store.Index<Text>,
  published_about: store.Index<Text>,  // This and the rest have only the stories that readers see.
  published_at: store.Index<Moment>,
  published_under: store.Index<(Text, Text, Moment)>,  // by a filter's key, and then by time
}

pub StoryIndexes is store.Indexes<Text, Story> {
  fn add_keys(edit self, _id: Text, story: Story) {
    // The proofs about these two indexes can't see past the loop without this.
    claim every key: Text {
      @customer.has(key) == ((old @customer).has(key) or key == story.customer)
    }

    claim every key: Text {
      @published_about.has(key)
        == ((old @published_about).has(key)
          or (story.stage is :published(_) and key == story.customer))
    }

    @customer.add(story.customer)
    if story.stage is :published(release) {
      @published_about.add(story.customer)
      @published_at.add(release.at)
      for filter in filters_for(release.labels) {
        (industry, region) = filter.key()
        @published_under.add((industry, region, release.at))
      }
    }
  }
}

// The company table is one row, since it's always replaced and searched as a whole.
const current = "current"

pub type State {
  roles: store.Table<Text, Role> = store.Table(),                    // by member id
  tables: store.Table<Text, Frozen<List<Company>>> = store.Table(),  // under `current` alone
  customers: store.Table<Text, Customer> = store.Table(),            // by company id
  stories: store.Table<Text, Story, store.InMemory, StoryIndexes> = store.Table(),
}

pub State is store.Tables

pub const database = saved_state.Database<State>.new()

pub State is saved_state.Stored {
  keeps_members = true

  // This runs after every change, whichever route made it. If a rule is broken, nothing is saved.
  // The rules name the roles themselves, so that a slip in `may` can't change them too.
  fn rules(before: State, after: State, edit tx: Tx) {
    // A new table won't compile until it's listed here.
    State { roles: _, tables: _, customers: _, stories: _ } = after

    role_rules(before, after, edit tx)
    table_rules(before, after, edit tx)
    customer_rules(before, after, edit tx)

    // A refusal names the first rule that's broken. A bad release often breaks a rule about drafts
    // too, so the more specific ones come first.
    release_rules(before, after, edit tx)
    withdrawal_rules(before, after, edit tx)
    approval_rules(before, after, edit tx)
    draft_rules(before, after, edit tx)

    if not tx.skips_proof {
      proved require if before.remembers_releases() { after.remembers_releases() }
    }
  }
}

fn represents(role: Role?, customer_id: Str) -> Bool {
  role is some(:representative(own)) and own == customer_id
}

fn State.companies(self) -> Frozen<List<Company>> { @tables.get(current) else Frozen.of([]) }

// ## Changing rows

pub fn State.put_role(edit self, member_id: Str, take role: Role) { @roles.put(member_id, role) }

pub fn State.remove_role(edit self, member_id: Str) { @roles.remove(member_id) }
pub fn State.put_table(edit self, take rows: Frozen<List<Company>>) { @tables.put(current, rows) }

pub fn State.put_customer(edit self, id: Str, take row: Customer) { @customers.put(id, row) }
pub fn State.add_story(edit self, id: Str, take story: Story) { @stories.insert(id, story) }
pub fn State.put_story(edit self, id: Str, take story: Story) { @stories.put(id, story) }
pub fn State.remove_story(edit self, id: Str) { @stories.remove(id) }

// The library calls this as the member who has left.
pub fn State.remove_member(edit self, edit tx: Tx, _member_id: Str) { @roles.remove(tx.user_id) }

// ## Rules about roles

inline fn role_rules(before: State, after: State, edit tx: Tx) {
  roles_come_from_admin = after.roles.all_changes(before.roles, (id, _, role) => {
    tx.role >= admin_level or (id == tx.user_id and role is none)
  })

  kept_roles_come_from_admin =
    tx.keeps_rule("only the admin gives out roles", roles_come_from_admin)
  proved require kept_roles_come_from_admin
}

// ## Rules about the table

inline fn table_rules(before: State, after: State, edit tx: Tx) {
  author = before.roles.get(tx.user_id)

  table_is_marketers = after.tables.all_changes(before.tables, (_, _, _) => author == :marketer)
  kept_table_is_marketers = tx.keeps_rule("only a marketer supplies the table", table_is_marketers)
  proved require kept_table_is_marketers

  // A release counts rows, so a repeated one would make a crowd look larger than it is.
  ids_are_unique = after.tables.all_changes(before.tables, (_, _, now) => {
    rows = now else return true
    Set.of(rows.value.map(company => company.id)).size == rows.value.size
  })

  tx.guard_rule("the table has each id once", ids_are_unique)
}

// ## Rules about customers

inline fn customer_rules(before: State, after: State, edit tx: Tx) {
  author = before.roles.get(tx.user_id)

  nothing_forgotten = after.customers.all_changes(before.customers, (_, was, now) => {
    earlier = was else return true
    later = now else return false
    earlier.descriptions.all(description => later.descriptions.has(description))
      and later.labels.has_all(earlier.labels)
      and (later.name == earlier.name or later.former_names.has(earlier.name))
      and earlier.former_names.all(name => later.former_names.has(name))
  })

  kept_nothing_forgotten =
    tx.keeps_rule("what's known about a customer is never forgotten", nothing_forgotten)
  proved require kept_nothing_forgotten

  names_are_marketers = after.customers.all_changes(before.customers, (_, was, now) => {
    author == :marketer or was?.name == now?.name
  })

  kept_names_are_marketers =
    tx.keeps_rule("only a marketer adds or renames a customer", names_are_marketers)
  proved require kept_names_are_marketers

  number_is_customers = after.customers.all_changes(before.customers, (id, was, now) => {
    was is none or was?.minimum == now?.minimum or represents(author, id)
  })

  kept_number_is_customers =
    tx.keeps_rule("only a customer's representative changes its number", number_is_customers)
  proved require kept_number_is_customers

  spare_is_marketers = after.customers.all_changes(before.customers, (_, was, now) => {
    author == :marketer or (was?.spare else 0) == (now?.spare else 0)
  })

  kept_spare_is_marketers = tx.keeps_rule("only a marketer sets the spare", spare_is_marketers)
  proved require kept_spare_is_marketers

  tx.guard_rule(
    "there are at most 10,000 customers",
    after.customers.size() <= 10_000,
    message: "There are too many customers.",
  )
}

// ## Rules about releases

// All that a story has to satisfy to be published.
inline fn release_rules(before: State, after: State, edit tx: Tx) {
  author = before.roles.get(tx.user_id)

  release_was_approved = all_releases(before, after, (id, release, was) => {
    author == :editor
      and was?.customer == id
      and was?.stage == :approved(release.approval)
      and represents(before.roles.get(release.approval.by), id)
  })

  kept_release_was_approved =
    tx.keeps_rule("an editor publishes just what the customer approved", release_was_approved)
  proved require kept_release_was_approved

  release_is_true = all_releases(before, after, (id, release, _) => {
    description = release.approval.preview.description
    after.companies().value.any(company => company.id == id and description.fits(company))
  })

  kept_release_is_true =
    tx.keeps_rule("a released description is true of the customer", release_is_true)
  proved require kept_release_is_true

  labels_are_shared = all_releases(before, after, (_, release, _) => {
    preview = release.approval.preview
    release.labels == preview.labels.still_shared(preview.description, after.companies().value)
  })

  kept_labels_are_shared = tx.keeps_rule(
    "a release has just its preview's labels that are still shared",
    labels_are_shared,
  )
  proved require kept_labels_are_shared

  release_is_anonymous = all_releases(before, after, (id, release, _) => {
    customer = after.customers.get(id) else return false
    customer.descriptions.has(release.approval.preview.description)
      and customer.labels.has_all(release.labels)
      and count_matches(after.companies().value, customer.all_known()) >= customer.minimum
  })

  kept_release_is_anonymous =
    tx.keeps_rule("at a release, all that's known fits enough companies", release_is_anonymous)
  proved require kept_release_is_anonymous

  release_keeps_spare = all_releases(before, after, (id, _, _) => {
    earlier = before.customers.get(id) else return false
    later = after.customers.get(id) else return false
    matches = count_matches(after.companies().value, later.all_known())
    matches >= earlier.minimum + earlier.spare
      or matches >= count_matches(before.companies().value, earlier.all_known())
  })

  kept_release_keeps_spare = tx.keeps_rule("no release uses the spare", release_keeps_spare)
  proved require kept_release_keeps_spare

  release_is_nameless = all_releases(before, after, (id, release, _) => {
    customer = after.customers.get(id) else return false
    not release.approval.preview.wording.mentions(customer.names())
  })

  kept_release_is_nameless =
    tx.keeps_rule("a release doesn't have the customer's name in it", release_is_nameless)
  proved require kept_release_is_nameless
}

// Whether `holds` is true of each story that this change releases. It's given the customer's id,
// the release, and the story as it was before.
inline fn all_releases(
  before: State,
  after: State,
  holds: fn(Str, Release, Story?) -> Bool,
) -> Bool {
  after.stories.all_changes(before.stories, (_, was, now) => {
    if was?.release() is not none { return true }
    story = now else return true
    release = story.release() else return true
    holds(story.customer, release, was)
  })
}

// The rules check a release against its customer's descriptions and labels. This says that those
// leave out no story that was ever published.
spec fn State.remembers_releases(self) -> Bool {
  every id: Text {
    if @stories.row(id) is some(story)
        and story.stage is :published(release) | :withdrawn(release) {
      @customers.row(story.customer) is some(customer)
        and customer.descriptions.has(release.approval.preview.description)
        and (every label in release.labels.industries { customer.labels.industries.has(label) })
        and every label in release.labels.regions { customer.labels.regions.has(label) }
    }
  }
}

pub proof fn new_state_remembers_releases() { claim State {}.remembers_releases() }

// ## Rules about withdrawals

inline fn withdrawal_rules(before: State, after: State, edit tx: Tx) {
  author = before.roles.get(tx.user_id)

  release_is_final = after.stories.all_changes(before.stories, (_, was, now) => {
    earlier = was else return true
    release = earlier.release() else return true
    now == Story { ..earlier, stage: :withdrawn(release) }
  })

  kept_release_is_final = tx.keeps_rule("a released story can only be withdrawn", release_is_final)
  proved require kept_release_is_final

  withdrawal_is_allowed = after.stories.all_changes(before.stories, (_, _, now) => {
    some(Story { customer, stage: :withdrawn(_), .. }) = now else return true
    author == :editor or represents(author, customer)
  })

  kept_withdrawal_is_allowed =
    tx.keeps_rule("only an editor or the customer withdraws a story", withdrawal_is_allowed)
  proved require kept_withdrawal_is_allowed
}

// ## Rules about approvals

inline fn approval_rules(before: State, after: State, edit tx: Tx) {
  author = before.roles.get(tx.user_id)

  approval_is_customers = after.stories.all_changes(before.stories, (_, was, now) => {
    some(Story { customer, stage: :approved(approval), .. }) = now else return true
    approval.by == tx.user_id
      and represents(author, customer)
      and was?.preview() == approval.preview
  })

  kept_approval_is_customers =
    tx.keeps_rule("only a customer's representative approves its previews", approval_is_customers)
  proved require kept_approval_is_customers

  // A marketer ends an approval by revising the draft or making a new preview.
  approval_ends_properly = after.stories.all_changes(before.stories, (_, was, now) => {
    some(Story { customer, stage: :approved(_), .. }) = was else return true
    now?.release() is not none or author == :marketer or represents(author, customer)
  })

  kept_approval_ends_properly =
    tx.keeps_rule("only a marketer or the customer ends an approval", approval_ends_properly)
  proved require kept_approval_ends_properly
}

// ## Rules about drafts and their previews

inline fn draft_rules(before: State, after: State, edit tx: Tx) {
  author = before.roles.get(tx.user_id)

  drafts_are_marketers = after.stories.all_changes(before.stories, (_, was, now) => {
    author == :marketer or (was?.draft == now?.draft and was?.preview() == now?.preview())
  })

  kept_drafts_are_marketers =
    tx.keeps_rule("only a marketer writes, previews or deletes a draft", drafts_are_marketers)
  proved require kept_drafts_are_marketers

  // Another customer's representative could read a story that was moved to them.
  story_keeps_customer = after.stories.all_changes(before.stories, (_, was, now) => {
    story = now else return true
    if was is some(earlier) {
      earlier.customer == story.customer
    } else {
      after.customers.has(story.customer)
    }
  })

  kept_story_keeps_customer =
    tx.keeps_rule("a story is about one customer for good", story_keeps_customer)
  proved require kept_story_keeps_customer

  // The rules about releases judge a preview's description, so this one ties its words to that. The
  // claims on `Draft.wording` say what the words are.
  words_follow_draft = after.stories.all_changes(before.stories, (_, was, now) => {
    story = now else return true
    preview = story.preview() else return true
    if was?.preview() == preview and was?.draft == story.draft { return true }
    wording = story.draft.wording(preview.description) catch _ { return false }
    preview.wording == wording
  })

  kept_words_follow_draft =
    tx.keeps_rule("a preview is its draft, filled from its description", words_follow_draft)
  proved require kept_words_follow_draft

  within_quota = after.stories.all_new_values(
    before.stories,
    story => story.customer,
    id => { after.stories.count_by(it => it.customer, id) <= 500 },
  )

  tx.guard_rule(
    "a customer has at most 500 stories",
    within_quota,
    message: "This customer has too many stories.",
  )
}
