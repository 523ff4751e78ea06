import widgets/tooltips
import ./panels/measure { Measure }
import ./rules/jobs { Job }
import ./state/workshop

view Page() {
  <div class="page dark">
    <header class="masthead">
      <h1>"Conduit " <span>"Bending Bench"</span></h1>
      <nav aria-label="Jobs">
        for choice in Job.all {
          <button aria-label={choice.title} on.click={workshop.open(choice)}>
            "{choice.number()}"
          </button>
        }
      </nav>
    </header>
    <main>
      <div class="job-bar">
        <hgroup>
          <h2>"Job {workshop.job.number()}: {workshop.job.title}"</h2><p>{workshop.sheet.brief}</p>
        </hgroup>
      </div>
      <div class="stage"><Measure key={workshop.job}/></div>
    </main>
    <tooltips.Tooltips/>
  </div>
}
