// Who may see and do what. Handlers read rows only through these functions, and don't test the
// caller themselves.
part of state

pub type Action =
  | see_table
  | supply_table
  | see_customers
  | add_customer
  | set_minimum
  | set_spare
  | see_stories
  | draft
  | approve
  | publish
  | withdraw

table may(role: Role, action: Action) -> Bool {
  _                    | :see_customers or :see_stories           => true
  :marketer or :editor | :see_table                               => true
  :marketer            | :supply_table or :add_customer or :draft => true
  :marketer            | :set_spare                               => true
  :editor              | :publish or :withdraw                    => true
  :representative(_)   | :set_minimum or :approve or :withdraw    => true
  _                    | _                                        => false
}

// No role can both write a story and approve it, or both approve it and publish it.
claim every role: Role {
  not (may(role, :approve) and (may(role, :draft) or may(role, :publish)))
}

// A caller whose role allows an action. Only this module can make one.
pub check Viewer { role: Role }

pub fn State.viewer(self, caller: http.SignedIn<Text>, action: Action) -> Viewer {
  @admit(caller.id, action)
}

// The same for whoever a change is made for.
pub fn State.writer(self, tx: Tx, action: Action) -> Viewer { @admit(tx.user_id, action) }

fn State.admit(self, member_id: Str, action: Action) -> Viewer {
  claim if succeeds { @roles.get(member_id) == result.role }

  if @roles.get(member_id) is some(role) and may(role, action) { return Viewer { role } }
  fail error.forbidden("your role doesn't allow that", code: "not_allowed")
}

// Staff work with every customer, and a representative with their own.
fn Viewer.works_with(self, customer_id: Str) -> Bool {
  match @role {
    :marketer | :editor => true
    :representative(own) => own == customer_id
  }
}

// ## People

pub fn State.may_be_represented(self, _admin: http.Staff<Text>, customer_id: Str) -> Bool {
  @customers.has(customer_id)
}

// Everyone who has a role, by member id.
pub fn State.role_page(self, _admin: http.Staff<Text>, paging: Paging) -> store.Page<(Text, Role)> {
  @roles.all().page<(Text, Role)>(paging.from, paging.limit, (id, role) => (id, role))
}

pub fn State.own_role(self, caller: http.SignedIn<Text>) -> Role? { @roles.get(caller.id) }

// ## Companies and customers

pub fn State.company_table(self, viewer: Viewer) -> Frozen<List<Company>> {
  require may(viewer.role, :see_table)

  @companies()
}

// How many companies fit all of `pieces`. A representative may learn this, but not who they are.
pub fn State.matches(self, _viewer: Viewer, pieces: [Description]) -> Int {
  count_matches(@companies().value, pieces)
}

pub fn State.find_customer(self, viewer: Viewer, id: Str) -> Customer? {
  claim if result is not none and viewer.role is :representative(own) { id == own }

  if viewer.works_with(id) { @customers.get(id) } else { none }
}

// Someone else's customer gets 404, as if it didn't exist.
pub fn State.customer(self, viewer: Viewer, id: Str) -> Customer {
  error.found(@find_customer(viewer, id))
}

pub fn State.customer_ids(self, viewer: Viewer) -> List<Text> {
  @customers.all().keys().filter(id => viewer.works_with(id))
}

pub fn State.customer_page(self, viewer: Viewer, paging: Paging) -> store.Page<(Text, Customer)> {
  claim if viewer.role is :representative(own) {
    every item in result.items { item.0 == own }
  }

  @customers.all().page<(Text, Customer)>(paging.from, paging.limit, (id, customer) => {
    if viewer.works_with(id) { (id, customer) } else { none }
  })
}

// ## Stories

// A representative doesn't see a story while it's still being drafted.
fn Viewer.sees(self, story: Story) -> Bool {
  @works_with(story.customer) and not (@role is :representative(_) and story.stage is :draft)
}

pub fn State.story(self, viewer: Viewer, id: Str) -> Story {
  claim if succeeds and viewer.role is :representative(own) {
    result.customer == own and result.stage is not :draft
  }

  if @stories.get(id) is some(story) and viewer.sees(story) { return story }
  fail error.not_found()
}

// The same, for a change that's only possible before the story's release.
pub fn State.unreleased_story(self, viewer: Viewer, id: Str) -> Story {
  story = @story(viewer, id)
  if story.release() is none { return story }
  fail error.conflict("the story has already been released", code: "already_released")
}

// An approval counts only while whoever gave it represents the customer.
pub fn State.standing_approval(self, tx: Tx, story: Story) -> Approval? {
  :approved(approval) = story.stage else return none

  // A member who leaves keeps their role until a background task has removed it.
  if tx.members.get(approval.by) is none { return none }
  if represents(@roles.get(approval.by), story.customer) { approval } else { none }
}

pub fn State.story_page(
  self,
  viewer: Viewer,
  customer_id: Str,
  paging: Paging,
) -> store.Page<(Text, Story)> {
  claim if succeeds and viewer.role is :representative(own) {
    every item in result.items { item.1.customer == own and item.1.stage is not :draft }
  }

  _ = @customer(viewer, customer_id)
  rows = @stories.all_with_key(it => it.customer, customer_id)
  rows.page<(Text, Story)>(paging.from, paging.limit, (id, story) => {
    if viewer.sees(story) { (id, story) } else { none }
  })
}

// ## What anyone may read

pub fn State.article(self, id: Str) -> Article? {
  claim (result is not none) == (@stories.get(id)?.stage is some(:published(_)))
  claim if result is some(article) and @stories.get(id)?.stage is some(:published(release)) {
    article.wording == release.approval.preview.wording and article.published_at == release.at
  }

  (try @stories.get(id)).article()
}

// Newest first. A page has no bodies, so that it's never large enough to be cut short.
pub fn State.headline_page(self, filter: Filter, paging: Paging) -> store.Page<Headline> {
  claim every item in result.items { @stories.get(item.id)?.headline(item.id) == item }

  if filter == Filter {} {
    rows = @stories.all_by(it => it.published_at).reversed()
    return rows.page<Headline>(paging.from, paging.limit, (id, story) => story.headline(id))
  }

  rows = @stories.all_by(it => it.published_under).under(filter.key()).reversed()
  rows.page<Headline>(paging.from, paging.limit, (id, story) => story.headline(id))
}

// The ids of the other published stories about the same customer as this published one.
pub fn State.linked_articles(self, id: Str) -> List<Text> {
  claim every other: Text { result.has(other) == @are_linked(id, other) }

  some(Story { customer, stage: :published(_), .. }) = @stories.get(id) else return []
  @stories.all_with_key(it => it.published_about, customer).keys().filter(other => other != id)
}

pub spec fn State.are_linked(self, id: Str, other: Str) -> Bool {
  other != id
    and @stories.row(id) is some(Story { customer, stage: :published(_), .. })
    and @stories.row(other) is some(Story { customer: others, stage: :published(_), .. })
    and customer == others
}
