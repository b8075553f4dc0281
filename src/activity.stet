// What has been done to a release, and by whom. The team can see here if a check was dropped or
// narrowed on the way to shipping.
import server/backend { User }
import ./state { State }

const page_size = 50

pub data Line { key id: Text, person: Text, deed: Text, at: Moment }

// `next` is what to pass as `before` for the following page, if there is one.
pub data LinePage { lines: List<Line>, next: Text? }

// The newest come first.
export query list(user: User, db: State, release_id: Text, before: Text?) -> LinePage {
  page = db.events_of(db.viewer(user, release_id), before else "", page_size)
  lines = page.items.map(((id, event)) => {
    Line { id, person: db.author_of(event), deed: event.deed, at: event.at }
  })

  LinePage { lines, next: page.next }
}
