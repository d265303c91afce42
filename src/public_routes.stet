// What anyone may read.
import error
import json { Json }
import server/http { Anyone, Request }
import server/verbs { Verbs }
import ./paging { Paging }
import ./state { database }

pub fn add_routes(edit router: http.Router<Text>) {
  router.read("GET /published", list)
  router.read("GET /published/:id", show)
}

data Headline is Json { id: Text, title: Text, published_at: Moment }
data Headlines { stories: List<Headline>, next: Text? }
Headlines is Json { writes_null = true }

fn list(_: Anyone, request: Request, paging: Paging) -> Headlines {
  database.read(request, state => {
    page = state.article_page(paging)
    stories = page.items.map(((id, article)) => {
      Headline { id, title: article.wording.title, published_at: article.published_at }
    })

    Headlines { stories, next: page.next }
  })
}

data ArticleView { id: Text, title: Text, body: Text, published_at: Moment, linked: List<Text> }
ArticleView is Json

fn show(_: Anyone, request: Request, id: Str) -> ArticleView {
  database.read(request, state => {
    article = error.found(state.article(id))
    ArticleView {
      id,
      title: article.wording.title,
      body: article.wording.body,
      published_at: article.published_at,
      linked: state.linked_articles(id),
    }
  })
}
