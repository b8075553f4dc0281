// The first screen lists the releases that this person may see.
import icons { Icon }
import router
import widgets/dialog
import ../../src/account
import ../../src/releases { Summary }
import ./layout { Field, Shell }
import ./parts { ProgressBar, Tally }
import ./readiness
import ./release_layout { Byline }

view Home() at "/" in Shell {
  live me = await Server.account.me()
  live summaries = await Server.releases.list()
  live finished = @summaries.filter(it => it.stage is not :open)
  var is_starting = false

  <title>"Releases"</title>
  <header>
    <h1>"Releases"</h1>
    if @me.is_manager {
      <button class="primary" on.click={@is_starting = true}>
        <Icon name={icons.plus}/>"New release"
      </button>
    }
  </header>
  if @summaries.is_empty() {
    <p class="empty">
      if @me.is_manager {
        "Start a release, and list the checks that must pass before it ships."
      } else {
        "A release will appear here once its manager puts you on its team."
      }
    </p>
  }
  <ul class="release-cards" aria-label="In progress">
    for summary in @summaries if summary.stage is :open { <ReleaseCard summary={summary}/> }
  </ul>
  if not @finished.is_empty() {
    <h2 class="muted">"Finished"</h2>
    <ul class="release-cards" aria-label="Finished">
      for summary in @finished { <ReleaseCard summary={summary}/> }
    </ul>
  }
  if @is_starting {
    <NewReleaseDialog earlier={@summaries} on.close={@is_starting = false}/>
  }
}

view ReleaseCard(summary: Summary) {
  <li class="card stack">
    <div>
      <div class="row">
        <h2><a href="/releases/{summary.id}">{summary.details.name}</a></h2>
        if summary.progress.mine > 0 {
          <span class="badge primary end">"{summary.progress.mine} for you"</span>
        }
      </div>
      <small class="muted"><Byline release={summary}/></small>
    </div>
    <p>{readiness.headline(summary)}</p>
    <ProgressBar progress={summary.progress}/>
    <Tally progress={summary.progress}/>
  </li>
}

view NewReleaseDialog(earlier: List<Summary>, on.close) {
  <dialog.AlertDialog aria-label="Start a release" on.close={on.close()}>
    <form
      on.submit={
        id = await Server.releases.start(form)
        router.push("/releases/{id}")
      }
    >
      <h2>"Start a release"</h2>
      <Field label="Name" name="name" placeholder="Storefront 4.2" required autofocus/>
      <Field label="Target date (optional)" name="target" type="date"/>
      if not earlier.is_empty() {
        <label>
          "Checklist"
          <select name="copy_of">
            <option value="">"Start with an empty one"</option>
            for release in earlier {
              <option value={release.id}>"Copy {release.details.name}"</option>
            }
          </select>
          platforms = if earlier.all(it => it.platforms.is_empty()) { "" } else { " platforms," }
          <small>
            "A copy has the same areas,{platforms} checks and team, but no candidates or results."
          </small>
        </label>
      }
      <footer>
        <button type="button" on.click={on.close()}>"Cancel"</button>
        <button class="primary">"Start release"</button>
      </footer>
    </form>
  </dialog.AlertDialog>
}
