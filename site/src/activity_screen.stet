// Everything that has been done to a release.
import avatar { Avatar }
import locale
import ../../src/activity
import ./release_layout { ReleaseLayout }

view ActivityScreen(id: Text, before: Text? = none) at "/releases/{id}/activity" in ReleaseLayout {
  live page = await Server.activity.list(id, before)

  <ul class="list activity">
    for line in @page.lines {
      <li>
        <Avatar name={line.person}/>
        <p class="typed"><strong>{line.person}</strong>" {line.deed}."</p>
        <time class="muted" datetime="{line.at}">{locale.date_time(line.at)}</time>
      </li>
    }
  </ul>
  <nav class="row" aria-label="Pages">
    if before is not none { <a href="/releases/{id}/activity">"Newest"</a> }
    if @page.next is some(next) {
      <a class="end" href="/releases/{id}/activity?before={next}">"Older"</a>
    }
  </nav>
}
