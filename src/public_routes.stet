// What anyone may read. Keep the handlers as they are, and put any new logic in the functions that
// make their replies, which the claims here and in privacy.stet cover.
import error
import json { Json }
import server/http { Anyone, Request }
import server/verbs { Verbs }
import ./filters { Filter }
import ./paging { Paging }
import ./state { database, State }
import ./stories { Headline }

pub fn add_routes(edit router: http.Router<Text>) {
  router.read("GET /published", list)
  router.read("GET /published/:id", show)
}

pub data Headlines { stories: List<Headline>, next: Text? }
pub Headlines is Json { writes_null = true }

fn list(_: Anyone, request: Request, filter: Filter, paging: Paging) -> Headlines {
  database.read(request, state => headlines(state, filter, paging))
}

pub fn headlines(state: State, filter: Filter, paging: Paging) -> Headlines {
  claim every headline in result.stories {
    state.article(headline.id) is some(article)
      and headline == Headline {
        id: headline.id,
        title: article.wording.title,
        published_at: article.published_at,
      }
  }

  page = state.headline_page(filter, paging)
  Headlines { stories: page.items, next: page.next }
}

pub data ArticleView { id: Text, title: Text, body: Text, published_at: Moment, linked: List<Text> }
pub ArticleView is Json

fn show(_: Anyone, request: Request, id: Str) -> ArticleView {
  database.read(request, state => error.found(article_view(state, id)))
}

pub fn article_view(state: State, id: Str) -> ArticleView? {
  claim (result is none) == (state.article(id) is none)
  claim if result is some(view) and state.article(id) is some(article) {
    view.id == id
      and view.title == article.wording.title
      and view.body == article.wording.body
      and view.published_at == article.published_at
      and every other: Text { view.linked.has(other) == state.are_linked(id, other) }
  }

  article = try state.article(id)
  ArticleView {
    id,
    title: article.wording.title,
    body: article.wording.body,
    published_at: article.published_at,
    linked: state.linked_articles(id),
  }
}
